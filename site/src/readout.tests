import json
import test_tabs { BrowserTab, css, wait }
import ./playing {
  chosen_note, hold_for, in_tree, lit_pads, notices, open_page, open_saved, saved_grove, text_of,
  tiles_eaten,
}
import ./rules/saves { before_stopping_notes, even_hollow, three_trees }

with test_tabs

fn notes_of_each(tab: BrowserTab) -> List<Text> {
  List.filled_by(tab.count(css(".roster li")), row => {
    tab.click(in_tree(row + 1, "Play"))
    chosen_note(tab)
  })
}

test "a wider hollow has another character, and a lower note" {
  set_time_limit(120s)
  (width, readout) = each(
    (3, "Clearing its throat | F♯2 · 92 Hz"),
    (6, "Deep and round | E♭2 · 79 Hz"),
    (8, "Cavernous | D2 · 72 Hz"),
  )

  expect text_of(open_saved(json.encode(even_hollow(width))), ".readout h2, .pitch") == readout
}

test "an older save opens with no notice and no notes, and each tree then takes its own" {
  set_time_limit(120s)
  tab = open_saved(before_stopping_notes())
  expect notices(tab).is_empty() and notes_of_each(tab) == ["None", "None", "None"]
  expect text_of(tab, ".notes button") == "None | F♯2 | F2 | E2 | E♭2 | D2 | C♯2 | C2 | B1"
  tab.click("B1")
  tab.click(in_tree(1, "Play"))
  tab.tap("E♭2")
  tab.reload()
  expect notes_of_each(tab) == ["E♭2", "None", "B1"]
}

test "a note is chosen by keyboard alone, while the tree repeats and the mouth stays still" {
  set_time_limit(120s)
  tab = open_saved(json.encode(three_trees()))
  tab.press("p")
  tab.press_in(in_tree(2, "Play"), "enter")
  lips = tab.attribute(css(".lips"), "style")
  for _ in 0..20 {
    if not tab.is_focused("C2") { tab.press("shift+tab") }
  }

  tab.press("enter")
  expect chosen_note(tab) == "C2" and tab.attribute(css(".lips"), "style") == lips
  expect tab.count(css(".roster .marker")) == 3 and lit_pads(tab).is_empty()
  expect saved_grove(tab).trees.map(one => (one.phrase, one.is_repeating))
    == three_trees().trees.map(one => (one.phrase, true))
  expect saved_grove(tab).trees.map(one => one.stop.note) == [none, some(Note.c2), none]
}

test "choosing lets go of no key, and the keys still play while a note has the focus" {
  set_time_limit(120s)
  tab = open_page()
  tab.key_down("d")
  tab.click("E2")
  expect lit_pads(tab) == ["D"]
  tab.key_up("d")
  tab.focus("B1")
  tab.press("right")
  hold_for(tab, "space", 3s)
  expect text_of(tab, ".ladder [aria-current=true] b") == "Overtone 3"
  expect chosen_note(tab) == "E2" and tiles_eaten(tab) > 0
}

test "a choice reaches the other tab at once, and an older save doesn't undo it" {
  set_time_limit(120s)
  (first, second) = (open_page(), open_page())
  first.click("E2")
  expect chosen_note(second) == "E2"
  between = first.stored(:local, "grove")
  second.click("D2")
  expect [first, second].map(chosen_note) == ["D2", "D2"]
  first.store(:local, "grove", between)
  expect [first, second].map(chosen_note) == ["D2", "D2"]
  wait(3s)
  expect saved_grove(first).trees[0].stop.note == :d2
}
