import json
import test_tabs { BrowserTab, becomes_true, wait }
import ./playing {
  eaten_from_each, hold_for, lit_pads, notices, open_page, open_saved, saved_grove, tiles_eaten,
  tree_names,
}
import ./rules/saves { hollowed, three_trees, with_untouched }
import ./rules/tree
import ./rules/trunk { Span, Spot }
import ./rules/snapshot { Snapshot }

// From a fake, :timed_out means "nothing yet", so the page waits until the test sets an answer.
data FakeFile { answer: SpareFile.fetch = :timed_out }

FakeFile is SpareFile {
  fn fetch(self) -> SpareFile.fetch { @answer }
}

with test_tabs, SpareFile = FakeFile {}

fn written_text(tab: BrowserTab) -> Text? { tab.stored_file(key)?.text() }

test "a spare copy that the browser refuses to read is left for the next visit" {
  set_time_limit(120s)
  SpareFile.answer = :refused
  tab = open_page()
  tab.store_file(key, json.encode(three_trees()).bytes)
  hold_for(tab, "space", 5s)
  eaten = tiles_eaten(tab)
  SpareFile.answer = :found(written_text(tab) else "")
  tab.reload()
  wait(250ms)
  expect eaten_from_each(tab) == [1, 2, 3, eaten] and eaten > 0
}

test "saving begins after five seconds, even if the spare copy never answers" {
  set_time_limit(120s)
  tab = open_page()
  tab.key_down("space")
  wait(4500ms)
  expect tab.stored(:local, "grove") is none
  wait(500ms)
  expect tab.stored(:local, "grove") is not none
  wait(3s)
  tab.key_up("space")
  wait(3s)
  expect saved_grove(tab).trees.map(one => one.trunk.tiles_eaten()) == [tiles_eaten(tab)]
  expect tiles_eaten(tab) > 0
}

test "nothing is written over a spare copy while its refusal is on the way" {
  set_time_limit(120s)
  tab = open_saved(each<Text?>(none, json.encode(three_trees())))
  wait(6s)
  SpareFile.answer = :refused
  wait(250ms)
  tab.press("r")
  expect tab.stored(:local, "grove") is not none and written_text(tab) is none
}

test "once the spare copy has been read, it gets the saves that it missed" {
  set_time_limit(120s)
  tab = open_saved(json.encode(three_trees()))
  tab.press("r")
  SpareFile.answer = each(:missing, :found(json.encode(three_trees())))
  wait(250ms)
  expect written_text(tab) == tab.stored(:local, "grove") and saved_grove(tab).trees[2].is_resting
}

const seven_seeds = [5, 6, 7, 8, 9, 10, 11]

test "a tree in the spare copy that there's no room for is named, once" {
  set_time_limit(120s)
  SpareFile.answer = :found(json.encode(hollowed([4])))
  tab = open_saved(json.encode(hollowed(seven_seeds)))
  expect saved_grove(tab).trees == hollowed(seven_seeds).trees
  expect notices(tab) == ["There was no room for Ironbark. A grove holds 7 trees."]
  tab.click("Dismiss")
  tab.press("r")
  tab.store(:local, "grove", json.encode(hollowed([4])))
  wait(3s)
  expect notices(tab).is_empty() and tree_names(tab).size == 7
}

test "an untouched tree gives way to seven that are hollowed, with no notice" {
  set_time_limit(120s)
  (save, spare_copy) = each(
    (with_untouched([]), hollowed(seven_seeds)),
    (with_untouched(seven_seeds[..6]), hollowed([11])),
    (hollowed([11]), with_untouched(seven_seeds[..6])),
    (hollowed(seven_seeds), with_untouched([])),
  )

  SpareFile.answer = :found(json.encode(spare_copy))
  tab = open_saved(json.encode(save))
  expect saved_grove(tab).trees == hollowed(seven_seeds).trees and notices(tab).is_empty()

  // Another tab may still have it, and it's named if it's hollowed there.
  tab.store(:local, "grove", json.encode(with_untouched([])))
  expect notices(tab).is_empty()
  tab.store(:local, "grove", json.encode(hollowed([4])))
  expect notices(tab) == ["There was no room for Ironbark. A grove holds 7 trees."]
}

type Reason = room | kept_phrase | hollowed_in_spare

test "a saved tree stays if there's room, if it keeps a phrase, or if either copy has hollowed it" {
  set_time_limit(120s)
  var save = with_untouched([5]), spare_copy = hollowed(seven_seeds)
  reason = each(Reason.all)
  match reason {
    :room => spare_copy = hollowed(seven_seeds[..6])
    :kept_phrase => save.trees[0].phrase = three_trees().trees[0].phrase
    :hollowed_in_spare => spare_copy = hollowed([4, 6, 7, 8, 9, 10, 11])
  }

  SpareFile.answer = :found(json.encode(spare_copy))
  tab = open_saved(json.encode(save))
  expect tree_names(tab) == [4, 5, 6, 7, 8, 9, 10].map(tree.name_of)
  expect notices(tab).map(text => text.contains("River gum"))
    == if reason == :room { [] } else { [true] }
}

test "an untouched tree in a slow spare copy gives way to the one that's being hollowed" {
  set_time_limit(120s)
  tab = open_page()
  tab.key_down("space")
  expect becomes_true(4s, () => tiles_eaten(tab) > 0)
  (played, eaten) = (tree_names(tab), tiles_eaten(tab))
  SpareFile.answer = :found(json.encode(with_untouched(seven_seeds[..6])))
  wait(500ms)
  expect tree_names(tab) == seven_seeds[..6].map(tree.name_of) + played and notices(tab).is_empty()
  expect saved_grove(tab).front == 6 and lit_pads(tab) == ["Space"] and tiles_eaten(tab) >= eaten
}

type Meeting = spare_copy | another_tab | damaged_save | one_save

test "however two copies meet, each tree stands, was felled or is named in a notice" {
  set_time_limit(240s)
  ours = hollowed([0, 2, 4, 6, 8])
  theirs = each(hollowed([1, 2, 3, 5, 7]), Snapshot { ..hollowed([1, 2, 3, 5]), felled: [0] })
  both = ours.trees + theirs.trees.filter(one => one.seed != 2)
  meeting = each(Meeting.all)
  SpareFile.answer = if meeting is :spare_copy | :damaged_save {
    :found(json.encode(theirs))
  } else {
    :missing
  }

  tab = open_saved(match meeting {
    :damaged_save => json.encode(ours) + "sawdust"
    :one_save =>
      json.encode(Snapshot { ..theirs, trees: both.filter(one => not theirs.felled.has(one.seed)) })
    else => json.encode(ours)
  })

  if meeting == :another_tab { tab.store(:local, "grove", json.encode(theirs)) }
  (standing, told) = (tree_names(tab), notices(tab))
  expect standing.size == 7
  for one in both {
    name = tree.name_of(one.seed)
    mentions = (standing + told).count(text => text.contains(name))
    expect (name, mentions) == (name, if theirs.felled.has(one.seed) { 0 } else { 1 })
  }
}

// An awake Ghost gum that has lost 22 tiles.
fn saved_gum() -> Snapshot {
  var saved = hollowed([3])
  for ring in 1..22 { _ = saved.trees[0].trunk.bite(Spot { ring, side: :left }) }
  saved
}

test "a tree that's played while the spare copy is read stays, and the saved one isn't eaten" {
  set_time_limit(120s)
  tab = open_page()
  tab.key_down("space")
  wait(4250ms)
  eaten = tiles_eaten(tab)
  SpareFile.answer = :found(json.encode(saved_gum()))
  wait(4500ms)
  tab.key_up("space")
  counts = eaten_from_each(tab)
  expect counts.size == 2 and counts[0] == 22 and counts[1] > eaten > 0
}

test "an untouched fresh tree gives way to a slow spare copy" {
  set_time_limit(120s)
  tab = open_page()
  wait(4250ms)
  SpareFile.answer = :found(json.encode(saved_gum()))
  wait(500ms)
  expect eaten_from_each(tab) == [22] and notices(tab).is_empty()
}

// The last two begin with a damaged save, which is opened when the page stops waiting.
type Arrival = in_time | late | rescued | rescued_then_late

test "whenever saved trees arrive, they're untouched, and a fresh one goes only if it should" {
  set_time_limit(400s)
  (arrival, count, is_hollowed) = (each(Arrival.all), each(6, 7), each(true, false))
  saved = hollowed(seven_seeds[..count])
  tab = open_saved(match arrival {
    :in_time | :late => none
    :rescued => json.encode(saved) + "sawdust"
    :rescued_then_late => json.encode(hollowed(seven_seeds[..2])) + "sawdust"
  })

  if not is_hollowed { tab.press("r") }
  tab.key_down("space")
  if is_hollowed { expect becomes_true(4s, () => tiles_eaten(tab) > 0) }
  (name, eaten) = (tree_names(tab)[0], tiles_eaten(tab))
  tab.set_frame_rate(1)
  if arrival != :in_time { wait(5s) }
  if arrival != :rescued { SpareFile.answer = :found(json.encode(saved)) }
  wait(500ms)

  stays = is_hollowed and count < 7
  expect saved_grove(tab).trees[..count] == saved.trees
  expect tree_names(tab).size == if stays { count + 1 } else { count }
  expect lit_pads(tab) == if stays { ["Space"] } else { [] }
  expect not stays or tiles_eaten(tab) >= eaten
  told = notices(tab).filter(text => text.contains("no room")).map(text => text.contains(name))
  expect told == if is_hollowed and not stays { [true] } else { [] }
}

// A save of trees with these seeds, the last of which has a notch through its wall.
fn breached(seeds: [Int]) -> Text {
  var saved = hollowed(seeds)
  saved.trees[seeds.size - 1].trunk.rings[20].left = Span { reach: 3, gone: 1 }
  json.encode(saved)
}

test "one damaged trunk in the spare copy doesn't cost the others" {
  SpareFile.answer = :found(breached([3, 4]))
  tab = open_page()
  expect tree_names(tab) == ["Ghost gum"]
  expect notices(tab) == ["Your saved grove was damaged. Rescued: 1 tree. Lost: 1 tree."]
}

test "whichever copy is damaged, each tree that's whole in either stands, and the rest are named" {
  set_time_limit(120s)
  (save, spare_copy, lost) = each<(Text, Text, List<Int>)>(
    (json.encode(hollowed([1, 2])), breached([3, 4]), [4]),
    (json.encode(hollowed([1, 2, 4])), breached([3, 4]), []),
    (breached([1, 2]), json.encode(hollowed([3, 4])), [2]),
    (breached([1, 2]), json.encode(hollowed([2, 3, 4])), []),
    (breached([1, 2]), breached([3, 4]), [2, 4]),
    (breached([1, 4, 2]), breached([2, 3, 4]), []),
  )

  SpareFile.answer = :found(spare_copy)
  tab = open_saved(save)
  (standing, told) = (tree_names(tab), notices(tab).join(" "))
  for seed in 1..=4 {
    expect standing.has(tree.name_of(seed)) != lost.has(seed)
    expect told.contains(tree.name_of(seed)) == lost.has(seed)
  }
}
