// Plays trees down to their stopping notes, and reads back what the page says of them.
import json
import test_tabs { BrowserTab, css, wait }
import ./playing { chosen_note, hold_for, open_page, open_saved, saved_grove, text_of, tiles_eaten }
import ./rules/air
import ./rules/gesture { Gesture }
import ./rules/helpers { stopped_on_e2 }
import ./rules/saves { even_hollow }

with test_tabs

// The first tree's drone, as it was last saved.
fn saved_hz(tab: BrowserTab) -> F64 { air.mode(saved_grove(tab).trees[0].trunk.widths(), 0).hz }

// Returns how many seconds it took.
fn wait_for_row(tab: BrowserTab, words: Str) -> Int {
  for seconds in 0..120 {
    if text_of(tab, ".stop") == words { return seconds }
    wait(1s)
  }

  panic("the row never said {words}")
}

test "a tree stops on E2, is still there after a reload, goes on to D2, and then sinks freely" {
  set_time_limit(300s)
  tab = open_page()
  expect chosen_note(tab) == "None" and tab.count(css(".stop")) == 0
  tab.click("E2")
  expect text_of(tab, ".stop") == "to E2" and text_of(tab, ".hint").starts_with("Hold Space")
  tab.press("right")
  tab.key_down("space")
  expect 30 <= wait_for_row(tab, "at E2") <= 90
  tab.key_up("space")
  eaten = tiles_eaten(tab)
  for key in ["space", "a", "s", "d", "f"] {
    tab.press("right")
    hold_for(tab, key, 6s)
  }

  expect tiles_eaten(tab) == eaten and 81.7 <= saved_hz(tab) <= 82.41
  expect text_of(tab, ".pitch, .hint")
    == "This tree has stopped on E2. Choose a note below its pitch, or None, to carve on. | E2 · 82 Hz"

  tab.reload()
  tab.press("right")
  hold_for(tab, "space", 10s)
  expect chosen_note(tab) == "E2" and text_of(tab, ".stop") == "at E2" and tiles_eaten(tab) == eaten
  tab.click("D2")
  expect text_of(tab, ".stop") == "to D2" and not text_of(tab, ".hint").contains("stopped")
  tab.key_down("space")
  _ = wait_for_row(tab, "at D2")
  wait(3s)
  expect 72.7 <= saved_hz(tab) <= 73.42 and text_of(tab, ".pitch") == "D2 · 73 Hz"

  tab.click("None")
  wait(30s)
  expect saved_hz(tab) < 72.0 and tab.count(css(".stop")) == 0
}

test "a tree stops at the back, and goes on repeating" {
  set_time_limit(240s)
  tab = open_page()
  tab.click("F♯2")
  tab.press("right")
  hold_for(tab, "space", 3s)
  tab.press("n")
  expect chosen_note(tab) == "None" and text_of(tab, ".stop") == "to F♯2"
  _ = wait_for_row(tab, "at F♯2")
  wait(10s)
  expect 91.7 <= saved_hz(tab) <= 92.5 and tab.count(css(".roster .marker")) == 1
  expect not text_of(tab, ".hint").contains("stopped")
}

test "the hint says that the front tree has stopped, whatever else it has to say" {
  set_time_limit(120s)
  var stopped = stopped_on_e2()
  stopped.hear(0, Gesture { is_droning: true })
  stopped.toggle_repeat(100, 900, date_ms: 0)
  tab = open_saved(json.encode(stopped.snapshot()))
  for (key, advice) in [
    ("r", "The grove is paused."),
    ("p", "This trunk is repeating."),
    ("space", "Leave it repeating to keep the new phrase"),
  ] {
    tab.press(key)
    expect text_of(tab, ".hint").starts_with("This tree has stopped on E2. {advice}")
  }
}

test "a tree that's already below the note isn't said to be on it, and loses no tile" {
  set_time_limit(120s)
  tab = open_saved(json.encode(stopped_on_e2().snapshot()))
  eaten = tiles_eaten(tab)
  tab.click("F2")
  hold_for(tab, "space", 5s)
  expect text_of(tab, ".pitch, .stop") == "E2 · 82 Hz | past F2" and tiles_eaten(tab) == eaten
  expect text_of(tab, ".hint").starts_with("This tree has stopped, but it's already past F2.")
}

test "a tree that's below the lowest note loses no tile, and is offered only None" {
  set_time_limit(120s)
  tab = open_saved(json.encode(even_hollow(14)))
  tab.click("B1")
  hold_for(tab, "space", 3s)
  expect tiles_eaten(tab) == 576 and text_of(tab, ".stop") == "past B1"
  expect text_of(tab, ".hint")
    == "This tree has stopped, but it's already past B1. Choose None to carve on."
}

test "two tabs that play one tree at once stop it on its note, and not past it" {
  set_time_limit(240s)
  (first, second) = (open_page(), open_page())
  first.click("F2")
  for tab in [first, second] {
    tab.set_frame_rate(10)
    tab.press("left")
  }

  first.press("left")
  first.key_down("space")
  wait(each(50ms, 750ms, 1450ms))
  second.key_down("space")
  wait(15s)
  for tab in [first, second] { expect text_of(tab, ".stop") == "at F2" }
  expect 86.56 <= saved_hz(first) <= 87.31 and tiles_eaten(first) == tiles_eaten(second)
}
