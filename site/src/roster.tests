import test_tabs { BrowserTab, css, wait }
import ./playing { begin_another, hold_for, in_tree, lit_pads, open_page, text_of, tiles_eaten }

with test_tabs

fn is_being_eaten(tab: BrowserTab) -> Bool {
  before = tiles_eaten(tab)
  wait(4s)
  tiles_eaten(tab) > before
}

test "a trunk that's left repeats and is eaten, while the new one waits" {
  tab = open_page()
  expect tab.is_disabled("Leave it repeating, begin another") and tab.is_disabled("Pause")
  hold_for(tab, "space", 900ms)
  tab.click("Leave it repeating, begin another")
  tab.press("n")
  wait(8s)
  expect text_of(tab, ".roster h2") == "The grove 2 of 7" and tiles_eaten(tab) == 0
  tab.click(in_tree(1, "Play"))
  expect tiles_eaten(tab) > 10
}

test "resting, hushing or pausing stops the eating, until it's pressed again" {
  set_time_limit(120s)
  switch = each(in_tree(1, "Rest"), in_tree(1, "Repeat"), css(".roster header button"))
  tab = open_page()
  begin_another(tab)
  tab.click(switch)
  tab.click(in_tree(1, "Play"))
  expect not is_being_eaten(tab)
  tab.click(switch)
  expect is_being_eaten(tab)
}

test "a key that's held while a trunk is left doesn't play the new one" {
  tab = open_page()
  tab.key_down("space")
  wait(1s)
  tab.press("n")
  tab.key_repeat("space")
  expect lit_pads(tab).is_empty() and not is_being_eaten(tab)
  tab.key_up("space")
  expect tab.is_disabled(in_tree(2, "Repeat"))
  expect tab.attribute(in_tree(1, "Repeat"), "aria-pressed") == "true"
}

test "a full grove has room again once a tree is felled, which is asked about first" {
  set_time_limit(120s)
  tab = open_page()
  for _ in 0..7 { begin_another(tab) }
  expect tab.count(css("[aria-label^=Repeat][aria-pressed=true]")) == 7
  expect tab.is_disabled("Leave it repeating")
    and text_of(tab, ".hint").starts_with("The grove is full")
  names = tab.texts(css(".roster .name span"))

  tab.click(in_tree(2, "Fell"))
  expect tab.is_visible("Fell {names[1]}?")
  tab.click("Cancel")
  expect tab.count(css(".roster li")) == 7
  tab.click(in_tree(2, "Fell"))
  tab.press_in("Fell it", "space")
  expect tab.texts(css(".roster .name span")) == names[..1] + names[2..]
  tab.click("Leave it repeating, begin another")
  expect tab.count(css(".roster li")) == 7
}
