import json
import test_tabs { BrowserTab, css, wait }
import ./playing {
  hold_for, in_tree, lit_pads, marks_in, notices, open_page, open_saved, text_of, tiles_eaten,
}
import ./rules/saves { damaged, three_trees }

with test_tabs

fn button(row: Int, words: Str) -> Text { in_tree(row, "'{words},'") }

fn lengths(tab: BrowserTab) -> Text { text_of(tab, ".roster .strip small") }

test "a call is lengthened and answered, and every tab shows them as they were last arranged" {
  set_time_limit(240s)
  tab = open_page()
  hold_for(tab, "d", 200ms)
  wait(500ms)
  tab.press("n")
  expect lengths(tab) == "1 beat"
  for _ in 0..7 { tab.click(button(1, "Longer")) }
  expect marks_in(tab, 1, "mark-hoot") == [(0, 200)] and tab.count(css(".roster .round i")) == 1

  wait(3840ms * 2 + 2s)
  hold_for(tab, "f", 200ms)
  wait(5s)
  tab.press("n")
  tab.reload()
  expect lengths(tab) == "8 beats | 8 beats" and marks_in(tab, 2, "mark-high_hoot") == [(2000, 200)]

  older = tab.stored(:local, "grove")
  other = open_page()
  tab.tap(button(2, "A beat later"))
  tab.press_in(button(2, "A fine step earlier"), "enter")
  for row in [1, 2] {
    for here in [tab, other] { here.click(button(row, "Shorter")) }
  }

  tab.store(:local, "grove", older)
  for here in [tab, other] {
    expect lengths(here) == "6 beats | 6 beats" and marks_in(here, 1, "mark-hoot") == [(0, 200)]
    expect marks_in(here, 2, "mark-high_hoot") == [(2440, 200)]
    expect here.attribute(css(".roster li:last-child"), "aria-current") == "true"
  }
}

test "arranging starts no grove, wakes no termites and drops no new playing" {
  set_time_limit(120s)
  tab = open_saved(json.encode(three_trees()))
  tab.press("r")
  tab.key_down("d")
  for words in ["A beat earlier", "A fine step later", "Longer"] { tab.click(button(3, words)) }
  expect lit_pads(tab) == ["D"]
  tab.key_up("d")
  expect tab.is_visible("Resume") and tab.is_visible("Wake the termites")
  expect text_of(tab, ".hint").contains("keep the new phrase, or press its repeat switch")
  tab.click(in_tree(3, "Repeat"))
  expect tab.is_visible("Pause") and marks_in(tab, 3, "mark-drone") == [(1480, 440), (0, 1000)]
}

test "an earlier version's phrases open at the top, and can have from 1 beat to 32" {
  set_time_limit(120s)
  tab = open_saved(
    damaged(`,"start_ms":0,"revision":0`, "").replace(`"length_ms":480`, `"length_ms":2400`)
  )
  expect notices(tab).is_empty() and lengths(tab) == "5 beats | 2 beats | 3 beats"
  expect marks_in(tab, 1, "mark-drone") + marks_in(tab, 2, "mark-drone") == [(0, 2400), (0, 960)]
  for (words, presses, length) in [("Shorter", 2, "1 beat"), ("Longer", 32, "32 beats")] {
    tab.focus(button(2, words))
    for _ in 0..presses { tab.press("enter") }
    expect lengths(tab) == "5 beats | {length} | 3 beats"
    expect tab.is_disabled(button(2, words)) and tab.is_focused(button(2, words))
  }

  expect marks_in(tab, 2, "mark-drone") == [(0, 960)]
}

test "what no longer fits feeds no termites, until it's back" {
  set_time_limit(120s)
  tab = open_page()
  tab.press("r")
  tab.press("d")
  wait(500ms)
  hold_for(tab, "space", 450ms)
  tab.click(in_tree(1, "Repeat"))
  tab.click(button(1, "Shorter"))
  tab.press("r")
  wait(8s)
  expect tiles_eaten(tab) == 0
  tab.click(button(1, "Longer"))
  wait(8s)
  expect tiles_eaten(tab) > 0
}
