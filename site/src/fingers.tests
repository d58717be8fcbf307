// Presses buttons while other fingers are playing.
import json
import test_tabs { BrowserTab, css, wait }
import ./playing {
  in_tree, laptop, middle_of, open_on_phone, open_saved, saved_grove, tap_with, text_of,
  tiles_eaten, touch,
}
import ./rules/saves { three_trees }

with test_tabs

// A phone's pads don't show their keys.
fn held_pads(tab: BrowserTab) -> Text { text_of(tab, ".pad[aria-pressed=true]") }

test "another finger rests and wakes the termites, while the drone goes on" {
  set_time_limit(120s)
  (held, lit) = each<(List<Text>, Text)>(
    ([css(".stage")], "Drone"),
    ([css("[aria-label=Drone]"), css("[aria-label=Pulse]")], "Drone | Pulse"),
  )

  tab = open_on_phone()
  for i, target in held { touch(tab, target, i + 1) }
  wait(2s)
  tap_with(tab, "Rest the termites", 3)
  eaten = tiles_eaten(tab)
  wait(4s)
  expect tiles_eaten(tab) == eaten and eaten > 0 and held_pads(tab) == lit
  tap_with(tab, "Wake the termites", 3)
  wait(4s)
  expect tiles_eaten(tab) > eaten and held_pads(tab) == lit
}

test "another finger leaves just one tree, and makes its phrase just one beat longer" {
  set_time_limit(120s)
  tab = open_on_phone()
  touch(tab, css(".stage"), 1)
  wait(2s)
  tap_with(tab, "Leave it repeating, begin another", 2)
  tab.finger_up()
  expect text_of(tab, ".roster h2, .roster .strip small") == "The grove 2 of 7 | 5 beats"
  expect tab.attribute(in_tree(1, "Repeat"), "aria-pressed") == "true"

  // This scrolls the row into view, which leaves the foot of the picture.
  tab.focus(in_tree(1, "Longer"))
  tab.finger_down(css(".stage"), 200.0, 480.0)
  tap_with(tab, in_tree(1, "Longer"), 2)
  expect text_of(tab, ".roster .strip small") == "6 beats" and held_pads(tab) == "Drone"
}

// The save has lost a phrase, so there's a notice to dismiss as well. Nothing is being eaten.
fn open_every_button(browser: Str) -> BrowserTab {
  var saved = three_trees()
  for edit one in saved.trees { one.is_resting = true }
  text = json.encode(saved).replace(`"length_ms":960`, `"length_ms":0`)
  tab = open_saved(text, device: laptop, browser: browser, frame_rate: 2)
  tab.click(css("h1"))
  tab
}

// It finds the buttons on the page, so it covers any that are added later.
test "every button does by another finger just what it does by mouse while Space is held" {
  set_time_limit(300s)
  (mouse, fingers) = (open_every_button("mouse"), open_every_button("fingers"))
  buttons = mouse.count(css("button"))
  for index in reverse 0..buttons {
    (x, y) = middle_of(mouse.bounding_boxes(css("button"))[index])
    mouse.key_down("space")
    mouse.point_at(css("main"), x, y)
    mouse.pointer_down()
    mouse.pointer_up()
    touch(fingers, css("[aria-label=Drone]"), 1)
    fingers.finger_down(css("main"), x, y, finger: 2)
    fingers.finger_up(finger: 2)
    if mouse.count(css("dialog")) > 0 {
      answer = if mouse.count(css(".roster li")) == 3 { "Fell it" } else { "Cancel" }
      mouse.click(answer)
      tap_with(fingers, answer, 2)
    }

    expect fingers.screen() == mouse.screen()
    mouse.key_up("space")
    fingers.finger_up()
  }

  expect buttons >= 40 and not fingers.is_visible("Dismiss")
}

type Company = nobody | before | after | leaving_first | passing | mouse

test "a tap acts once, whenever another pointer comes and goes" {
  set_time_limit(120s)
  company = each(Company.all)
  tab = open_on_phone()
  if company is :before | :leaving_first { touch(tab, css(".stage"), 1) }
  if company == :mouse {
    tab.hover(css(".stage"))
    tab.pointer_down()
  }

  tab.finger_down("Rest the termites", 100.0, 16.0, finger: 2)
  if company is :after | :passing { touch(tab, css(".stage"), 1) }
  if company is :leaving_first | :passing { tab.finger_up() }
  tab.finger_move("Rest the termites", 104.0, 19.0, finger: 2)
  tab.finger_up(finger: 2)
  wait(1s)
  expect saved_grove(tab).trees[0].rest_presses == 1
}

type Slip = scroll | slide_off | slide_back | interruption

test "a finger that scrolls, slides off its button or is interrupted presses nothing" {
  set_time_limit(120s)
  tab = open_on_phone()
  if each(true, false) { touch(tab, css(".stage"), 1) }
  tab.finger_down("Rest the termites", 100.0, 4.0, finger: 2)
  slip = each(Slip.all)
  match slip {
    :scroll => tab.finger_move("Rest the termites", 100.0, 28.0, finger: 2)
    :slide_off | :slide_back => tab.finger_move("Rest the termites", 100.0, -30.0, finger: 2)
    :interruption => tab.cancel_touch()
  }

  if slip == :slide_back { tab.finger_move("Rest the termites", 100.0, 4.0, finger: 2) }
  if slip != :interruption { tab.finger_up(finger: 2) }
  expect tab.is_visible("Rest the termites")
}

test "another finger that slips just over a button's edge presses neither it nor the next" {
  set_time_limit(120s)
  tab = open_on_phone()
  touch(tab, css(".stage"), 1)
  wait(500ms)
  bottom = tab.bounding_box("Rest the termites").height
  tab.finger_down("Rest the termites", 100.0, bottom - 2.0, finger: 2)
  tab.finger_move("Rest the termites", 100.0, bottom + 8.0, finger: 2)
  tab.finger_up(finger: 2)
  expect tab.is_visible("Rest the termites") and tab.count(css(".roster li")) == 1
}
