import json
import test_tabs { becomes_true, css, wait }
import ./playing {
  begin_another, eaten_from_each, hold_for, in_tree, notices, open_page, open_saved, saved_grove,
  text_of, tiles_eaten,
}
import ./rules/saves { damaged, hollowed, three_trees, with_edited_trunk }
import ./rules/trunk { Ring, Span, Spot }

with test_tabs

test "a reload brings back no wood, and the grove waits to be resumed" {
  set_time_limit(120s)
  tab = open_page()
  hold_for(tab, "space", 1s)
  tab.press("n")
  hold_for(tab, "d", 3900ms)
  rows = text_of(tab, ".roster li")
  eaten = tiles_eaten(tab)
  tab.reload()
  wait(4s)
  expect text_of(tab, ".roster li") == rows and tiles_eaten(tab) == eaten
  tab.click("Resume")
  wait(5s)
  expect text_of(tab, ".roster li") != rows
}

test "rested termites are still resting after a reload" {
  tab = open_page()
  tab.press("r")
  tab.reload()
  expect tab.is_visible("Wake the termites")
}

test "termites are rested and woken in every tab" {
  set_time_limit(120s)
  (first, second) = (open_page(), open_page())
  first.press("r")
  second.click("Wake the termites")
  expect first.is_visible("Rest the termites")
}

test "two tabs that play at once lose none of each other's bites, and end up agreeing" {
  set_time_limit(120s)
  (first, second) = (open_page(), open_page())
  first.press("left")
  first.key_down("space")
  second.key_down("f")
  var most = (0, 0)
  for _ in 0..10 {
    wait(500ms)
    now = (tiles_eaten(first), tiles_eaten(second))
    expect now.0 >= most.0 and now.1 >= most.1
    most = now
  }

  first.key_up("space")
  second.key_up("f")
  wait(5s)
  expect tiles_eaten(first) > 0
    and text_of(first, ".ladder, .eaten") == text_of(second, ".ladder, .eaten")
}

test "a tab that missed another's save doesn't write over it" {
  tab = open_page()
  var elsewhere = json.decode<Snapshot>(tab.stored(:local, "grove") else "")
  for ring in 0..48 {
    _ = elsewhere.trees[0].trunk.bite(Spot { ring, side: :left })
  }

  tab.store(:local, "grove", json.encode(elsewhere), is_heard: false)
  tab.press("r")
  tab.reload()
  expect tiles_eaten(tab) == 48

  // Nor does that save undo the press that came after it.
  expect tab.is_visible("Wake the termites")
}

test "going back to an earlier tab doesn't put its old phrase over a newer one" {
  set_time_limit(120s)
  (first, second) = (open_page(), open_page())
  hold_for(first, "d", 450ms)
  wait(2s)
  hold_for(second, "f", 450ms)
  wait(2s)
  first.point_at(css(".stage"), 300.0, 300.0)
  wait(2s)
  expect saved_grove(first).trees[0].phrase?.gesture_at(0).hoot == :high
}

test "a save that a tab had missed doesn't silence the trunk that has just been left" {
  tab = open_page()
  var elsewhere = saved_grove(tab)
  _ = elsewhere.trees[0].trunk.bite(Spot { ring: 0, side: :left })
  hold_for(tab, "d", 450ms)
  tab.store(:local, "grove", json.encode(elsewhere), is_heard: false)
  tab.press("n")
  left = saved_grove(tab).trees[0]
  expect left.is_repeating and left.phrase?.gesture_at(0).hoot == :low
}

test "a late save doesn't undo the choice of a tree, or pause a grove that has been resumed" {
  tab = open_page()
  begin_another(tab)
  late = saved_grove(tab)
  tab.press("p")
  tab.click(in_tree(1, "Play"))
  tab.press("p")
  tab.store(:local, "grove", json.encode(late))
  expect tab.attribute(css(".roster li:first-child"), "aria-current") == "true"
  expect tab.is_visible("Pause")
}

test "resuming a grove pauses it in the other tab, even if nothing is being eaten" {
  set_time_limit(120s)
  first = open_page()
  first.press("r")
  begin_another(first)
  second = open_page()
  expect first.is_visible("Pause")
  for (here, there) in [(second, first), (first, second)] {
    here.click("Resume")
    wait(250ms)
    expect here.is_visible("Pause") and there.is_visible("Resume")
  }
}

test "a tab that was away pauses if another has resumed since, whatever a third has done" {
  set_time_limit(120s)
  away = open_page()
  away.press("r")
  begin_another(away)

  // These are in another browser, so that the first tab hears nothing from them.
  resumed = open_saved(away.stored(:local, "grove"), browser: "elsewhere")
  resumed.click("Resume")
  third = open_saved(resumed.stored(:local, "grove"), browser: "elsewhere")
  third.click(in_tree(1, "Play"))
  away.store(:local, "grove", third.stored(:local, "grove"), is_heard: false)
  wait(2s)
  resumed.store(:local, "grove", away.stored(:local, "grove"))
  expect away.is_visible("Resume") and resumed.is_visible("Pause")

  away.click("Resume")
  resumed.store(:local, "grove", away.stored(:local, "grove"))
  expect away.is_visible("Pause") and resumed.is_visible("Resume")
}

test "a tab that sets the grove sounding takes over from one that it hadn't heard from" {
  set_time_limit(120s)
  whole = json.encode(three_trees())
  (earlier, later) = (open_saved(whole), open_saved(whole, browser: "elsewhere"))
  for _ in 0..5 { earlier.press("p") }
  wait(100ms)
  later.click(in_tree(3, "Repeat"))
  later.click(each<Text>("Resume", in_tree(3, "Repeat"), "Leave it repeating, begin another"))
  saves = [earlier, later].map(tab => tab.stored(:local, "grove"))
  earlier.store(:local, "grove", saves[1])
  later.store(:local, "grove", saves[0])
  expect earlier.is_visible("Resume") and later.is_visible("Pause")
}

test "a saved trunk whose wall is breached isn't believed" {
  earlier = open_page()
  whole = earlier.stored(:local, "grove") else ""
  name = text_of(earlier, ".name span")
  earlier.close()
  tab = open_saved(whole.replace(`"gone":1}`, `"gone":14}`))
  expect tiles_eaten(tab) == 0 and tab.count(css(".roster li")) == 1
  tab.store(:local, "grove", whole.replace(`"gone":1}`, `"gone":2}`))
  tab.click("Play {name}")
  expect tiles_eaten(tab) == 96
}

test "a saved trunk that would stand in three pieces is lost, like one that can't be read" {
  rings = List.filled_by(48, ring => {
    side = if 20 <= ring < 24 { Span { reach: 3, gone: 1 } } else { Span { reach: 10, gone: 8 } }
    Ring { left: side, right: side }
  })

  text = with_edited_trunk(4, rings)
  tab = open_saved(text)
  expect tab.texts(css(".name span")) == ["Ghost gum"]
  expect tab.is_visible("Your saved grove was damaged. Rescued: 1 tree. Lost: 1 tree.")
  expect tab.stored(:local, "grove.unread") == text
}

test "a grove that can't be saved can still be played" {
  tab = open_page()
  tab.set_storage_full(true)
  hold_for(tab, "space", 1s)
  tab.press("n")
  wait(5s)
  expect tab.count(css(".roster li")) == 2
  tab.set_storage_full(false)
  wait(3s)
  tab.reload()
  expect tab.count(css(".roster li")) == 2
}

test "late saves from another tab don't take a tree away and bring it back whole" {
  set_time_limit(120s)
  tab = open_page()
  one_tree = tab.stored(:local, "grove") else ""
  begin_another(tab)
  two_trees = tab.stored(:local, "grove") else ""
  hold_for(tab, "space", 4s)
  eaten = tiles_eaten(tab)
  for late in [one_tree, two_trees] {
    tab.store(:local, "grove", late)
    expect tab.count(css(".roster li")) == 2 and tiles_eaten(tab) == eaten and eaten > 0
  }
}

test "a felled tree goes from every tab, and a late save can't bring it back after a reload" {
  set_time_limit(120s)
  (tab, other) = (open_page(), open_page())
  begin_another(tab)
  two_trees = tab.stored(:local, "grove") else ""
  names = other.texts(css(".name span"))
  tab.click(in_tree(1, "Fell"))
  tab.click("Fell it")
  expect other.texts(css(".name span")) == names[1..]
  other.close()
  tab.reload()
  tab.store(:local, "grove", two_trees)
  expect tab.texts(css(".name span")) == names[1..]
}

test "a full grove keeps its own trees, and one notice names those of another tab" {
  set_time_limit(120s)
  ours = hollowed([5, 6, 7, 8, 9, 10, 11])
  tab = open_saved(json.encode(ours))
  tab.store(:local, "grove", json.encode(hollowed([3, 4])))
  wait(3s)
  expect saved_grove(tab).trees == ours.trees and tab.count(css(".roster li")) == 7
  expect notices(tab) == ["There was no room for Ghost gum or Ironbark. A grove holds 7 trees."]
}

test "a save that failed is tried again, even if nothing more changes" {
  set_time_limit(120s)
  tab = open_page()
  tab.set_storage_full(true)
  hold_for(tab, "space", 3s)
  wait(2s)
  eaten = tiles_eaten(tab)
  tab.click("Dismiss")
  wait(2s)
  expect not tab.is_visible("Dismiss")
  tab.set_storage_full(false)
  tab.reload()
  expect tiles_eaten(tab) == eaten and eaten > 0
}

test "a tab whose save failed doesn't write over what another saved meanwhile" {
  tab = open_page()
  var elsewhere = json.decode<Snapshot>(tab.stored(:local, "grove") else "")
  _ = elsewhere.trees[0].trunk.bite(Spot { ring: 0, side: :left })
  tab.set_storage_full(true)
  tab.press("r")
  tab.set_storage_full(false)
  tab.store(:local, "grove", json.encode(elsewhere))
  tab.press("r")
  tab.reload()
  expect tiles_eaten(tab) == 1
}

test "a damaged grove opens with all that's left of it, and says once what was lost" {
  set_time_limit(120s)
  (text, eaten, news) = each(
    (damaged(`"length_ms":480`, `"length_ms":0`), "1 2 3", "Rescued: 3 trees. Lost: 1 phrase."),
    (damaged(`"gone":3`, `"gone":13`), "1 3", "Rescued: 2 trees. Lost: 1 tree."),
  )

  notice = "Your saved grove was damaged. {news}"
  tab = open_saved(text)
  expect tab.is_visible(notice) and tab.stored(:local, "grove.unread") == text
  tab.reload()
  expect not tab.is_visible(notice)
    and eaten_from_each(tab).map(count => "{count}").join(" ") == eaten
}

test "a save with nothing to rescue is reported too, until the notice is dismissed" {
  set_time_limit(120s)
  notice = "Your saved grove was damaged, and no tree could be rescued."
  tab = open_saved(each("sawdust", `{}`))
  tab.hide()
  wait(1m)
  tab.show()
  expect tab.is_visible(notice) and eaten_from_each(tab) == [0]
  tab.click("Dismiss")
  expect becomes_true(1s, () => not tab.is_visible(notice))
}

test "a whole save opens with no notice, and an open tab mends any damage to it" {
  tab = open_saved(json.encode(three_trees()))
  expect not tab.has_text(css("main"), "damaged")
  tab.store(:local, "grove", damaged(`"gone":3`, `"gone":13`))
  tab.reload()
  expect eaten_from_each(tab) == [1, 2, 3]
}

test "a save that's lost, behind or damaged is made good from the spare copy" {
  set_time_limit(120s)
  (text, is_damaged) = each<(Text?, Bool)>(
    (none, false),
    (json.encode(Snapshot { trees: three_trees().trees[..1] }), false),
    (damaged(`"seed":102`, `"seed"x102`), true),
    ("sawdust", true),
  )

  earlier = open_saved(json.encode(three_trees()))
  earlier.press("r")
  wait(1s)
  made = saved_grove(earlier)
  earlier.close()
  tab = open_saved(text)
  expect saved_grove(tab).trees == made.trees
  expect tab.has_text(css("body"), "opened from a spare copy") == is_damaged
}

test "a spare copy that's behind undoes nothing, even if the save is damaged" {
  set_time_limit(120s)
  tab = open_saved(json.encode(three_trees()))
  tab.store_file("grove.spare", json.encode(three_trees()).bytes)
  tab.close()
  var later = Snapshot { ..three_trees(), choices: 1 }
  later.felled.push(later.trees.remove(1).seed)
  edit first = later.trees[0]
  _ = first.trunk.bite(Spot { ring: 9, side: :left })
  (first.is_resting, first.rest_presses) = (true, 1)
  (first.phrase, first.phrase_changes) = (three_trees().trees[1].phrase, 1)
  reopened = open_saved(json.encode(later) + each("", "sawdust"))
  expect saved_grove(reopened).trees == later.trees and eaten_from_each(reopened) == [2, 3]
}
