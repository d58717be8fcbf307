// Presses buttons while other fingers are playing.
import test_tabs { css, wait }
import ./playing { in_tree, lit_pads, open_on_phone, tap_with, text_of, tiles_eaten, touch }

with test_tabs

test "another finger rests and wakes the termites, while the drone goes on" {
  set_time_limit(120s)
  (held, lit) = each<(List<Text>, List<Text>)>(
    ([css(".stage")], ["Space"]),
    ([css("[aria-label=Drone]"), css("[aria-label=Pulse]")], ["Space", "A"]),
  )

  tab = open_on_phone()
  for i, target in held { touch(tab, target, i + 1) }
  wait(2s)
  tap_with(tab, "Rest the termites", 3)
  eaten = tiles_eaten(tab)
  wait(4s)
  expect tiles_eaten(tab) == eaten and eaten > 0 and lit_pads(tab) == lit
  tap_with(tab, "Wake the termites", 3)
  wait(4s)
  expect tiles_eaten(tab) > eaten and lit_pads(tab) == lit
}

test "another finger leaves just one tree, and makes its phrase just one beat longer" {
  set_time_limit(120s)
  tab = open_on_phone()
  touch(tab, css(".stage"), 1)
  wait(2s)
  tap_with(tab, "Leave it repeating, begin another", 2)
  tab.finger_up()
  expect text_of(tab, ".roster h2, .roster .strip small") == "The grove 2 of 7 | 5 beats"
  expect tab.attribute(in_tree(1, "Repeat"), "aria-pressed") == "true"

  // This scrolls the row into view, which leaves the foot of the picture.
  tab.focus(in_tree(1, "Longer"))
  tab.finger_down(css(".stage"), 200.0, 480.0)
  tap_with(tab, in_tree(1, "Longer"), 2)
  expect text_of(tab, ".roster .strip small") == "6 beats" and lit_pads(tab) == ["Space"]
}
