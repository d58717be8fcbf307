// Which phrase a trunk repeats, once it has been played more than once.
import test_tabs { BrowserTab, css, wait }
import ./playing { hold_for, in_tree, open_page, saved_grove, text_of }

with test_tabs

// What the tree in a row is repeating, such as "5 beats of drone".
fn repeated(tab: BrowserTab, row: Int) -> Text? {
  if tab.attribute(in_tree(row, "Repeat"), "aria-pressed") != "true" { return none }
  phrase = try saved_grove(tab).trees[row - 1].phrase
  sound = if phrase.gesture_at(0).is_droning { "drone" } else { "hoot" }
  "{(phrase.length_ms / 480).with_noun("beat", "beats")} of {sound}"
}

fn offers_both(tab: BrowserTab) -> Bool {
  hint = text_of(tab, ".hint")
  hint.contains("Leave") and hint.contains("repeat switch")
}

test "a stray tap on a full grove doesn't cost the front tree its phrase" {
  set_time_limit(240s)
  tab = open_page()
  for _ in 0..7 {
    hold_for(tab, "space", 2200ms)
    tab.press("n")
  }

  tab.reload()
  tab.tap(css(".stage"))
  expect repeated(tab, 7) is none and offers_both(tab) and tab.is_visible("Resume")
  tab.reload()
  expect repeated(tab, 7) is none and not offers_both(tab)
  tab.click(in_tree(7, "Repeat"))
  expect repeated(tab, 7) == "5 beats of drone"
}

test "Leave replaces a kept phrase, and the repeat switch brings it back" {
  set_time_limit(120s)
  tab = open_page()
  hold_for(tab, "space", 2200ms)
  tab.press("n")
  expect repeated(tab, 1) == "5 beats of drone"
  tab.click(in_tree(1, "Play"))
  hold_for(tab, "d", 700ms)
  tab.press("n")
  expect repeated(tab, 1) == "2 beats of hoot"
  tab.click(in_tree(1, "Play"))
  hold_for(tab, "space", 3s)
  tab.click(in_tree(1, "Repeat"))
  expect not offers_both(tab)
  tab.press("n")
  expect repeated(tab, 1) == "2 beats of hoot"
}

test "a trunk with no kept phrase has the last that was played, even after a reload" {
  set_time_limit(120s)
  tab = open_page()
  hold_for(tab, "space", 2200ms)
  wait(2s)
  hold_for(tab, "d", 700ms)
  expect not offers_both(tab)
  tab.reload()
  tab.click(in_tree(1, "Repeat"))
  expect repeated(tab, 1) == "2 beats of hoot"
}
