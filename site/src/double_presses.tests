// Presses twice on a spot where the first press changes what lies there.
import json
import test_tabs { BrowserTab, css, wait }
import ./playing {
  Device, in_tree, laptop, lit_pads, open_saved, phone, saved_grove, spot_of, text_of, touch,
}
import ./rules/saves { three_trees }
import ./rules/snapshot { Snapshot }
import ./rules/turn { Turn }

with test_tabs

fn open_resumed(device: Device, text: Str, browser: Str = "tab") -> BrowserTab {
  tab = open_saved(text, device: device, browser: browser)
  tab.press("p")
  tab
}

// Of three rested trees that repeat, the second is in front, with a kept phrase of 9 beats.
fn rested_grove() -> Snapshot {
  var saved = Snapshot { ..three_trees(), front: 1 }
  for edit one in saved.trees { one.is_resting = true }
  if edit saved.trees[1].phrase is some(kept) { kept.length_ms = 9 * 480 }
  saved
}

fn press_down(tab: BrowserTab, device: Device, spot: (F64, F64)) {
  top = css(if tab.count(css("dialog")) > 0 { "dialog" } else { "main" })
  box = tab.bounding_box(top)
  (x, y) = (spot.0 - box.x, spot.1 - box.y)
  if device.has_touch_screen { return tab.finger_down(top, x, y) }
  tab.point_at(top, x, y)
  tab.pointer_down()
}

fn lift(tab: BrowserTab, device: Device) {
  if device.has_touch_screen { tab.finger_up() } else { tab.pointer_up() }
}

fn press_at(tab: BrowserTab, device: Device, spot: (F64, F64)) {
  press_down(tab, device, spot)
  lift(tab, device)
}

// Returns the spot of the answer.
fn ask_to_fell(tab: BrowserTab, answer: Str) -> (F64, F64) {
  tab.click(in_tree(1, "Fell"))
  wait(1s)
  spot_of(tab, answer)
}

test "a double press on Fell it leaves the front tree repeating its phrase" {
  set_time_limit(120s)
  device = each(laptop, phone)
  tab = open_resumed(device, json.encode(rested_grove()))
  spot = ask_to_fell(tab, "Fell it")
  press_at(tab, device, spot)
  wait(each(60ms, 120ms, 250ms))
  press_at(tab, device, spot)
  expect saved_grove(tab).trees.map(one => one.is_repeating) == [true, true]
  tab.press("n")
  expect text_of(tab, ".roster .strip small") == "9 beats | 3 beats"
}

test "a double press on Cancel leaves a draft alone, and a press a second later plays" {
  set_time_limit(120s)
  (device, under) = each((laptop, "Space Drone"), (phone, "Hoot"))
  var saved = rested_grove()
  (saved.trees[1].is_draft, saved.trees[1].is_repeating) = (true, false)
  tab = open_resumed(device, json.encode(saved))
  spot = ask_to_fell(tab, "Cancel")
  press_at(tab, device, spot)
  wait(120ms)
  press_at(tab, device, spot)
  wait(1s)
  tab.press("r")
  expect saved_grove(tab).trees.map(one => one.phrase) == saved.trees.map(one => one.phrase)
  press_down(tab, device, spot)
  expect text_of(tab, ".pad[aria-pressed=true]") == under
}

// Each button that brings something else under the pointer, and how far the page has been scrolled.
type Change = answer(label: Text, scroll: F64) | axe | dismiss

fn prepare(device: Device, change: Change, browser: Str) -> (BrowserTab, (F64, F64)) {
  whole = json.encode(rested_grove())
  text = if change == :dismiss { whole.replace(`"length_ms":1440`, `"length_ms":0`) } else { whole }
  tab = open_resumed(device, text, browser: browser)
  match change {
    :answer(label, scroll) => {
      tab.focus(in_tree(1, "Fell"))
      tab.scroll_by(css("h1"), 0.0, scroll)
      (tab, ask_to_fell(tab, label))
    }
    :axe => {
      // In this window, Fell it appears over the axe.
      tab.resize(390, 440)
      (_, y) = ask_to_fell(tab, "Fell it")
      tab.press("escape")
      tab.scroll_by(in_tree(1, "Fell"), 0.0, spot_of(tab, in_tree(1, "Fell")).1 - y)
      wait(1s)
      (tab, (340.0, y))
    }
    :dismiss => {
      tab.resize(390, 660)
      wait(1s)
      (tab, spot_of(tab, "Dismiss"))
    }
  }
}

// The screen, the mouth, the focus and the save, but for the time when it was resumed.
fn state_of(tab: BrowserTab) -> (Text, Text?, List<Text>, Snapshot) {
  saved = Snapshot { ..saved_grove(tab), turn: Turn {} }
  (tab.screen(), tab.attribute(css(".lips"), "style"), tab.texts(css(":focus")), saved)
}

test "a double press does just what a single one does, whatever comes under it" {
  set_time_limit(120s)
  (device, change) = each<(Device, Change)>(
    (laptop, :answer("Fell it", 0.0)),
    (laptop, :dismiss),
    (phone, :answer("Cancel", 0.0)),
    (phone, :answer("Fell it", 40.0)),
    (phone, :answer("Cancel", 90.0)),
    (phone, :answer("Fell it", 265.0)),
    (phone, :axe),
    (phone, :dismiss),
  )

  (once, spot) = prepare(device, change, "once")
  (twice, _) = prepare(device, change, "twice")
  before = once.screen()
  for tab in [once, twice] { press_at(tab, device, spot) }

  // The second half is as late as it can be, a little off, and held for a while.
  wait(495ms)
  near = (spot.0 - 3.0, spot.1 + 4.0)
  press_down(twice, device, near)
  wait(600ms)
  lift(twice, device)
  wait(2s)
  if not device.has_touch_screen { once.point_at(css("main"), near.0, near.1) }
  expect state_of(twice) == state_of(once) and once.screen() != before
}

test "just after an answer, keys play at once, and so does a press on another spot" {
  set_time_limit(120s)
  tab = open_resumed(laptop, json.encode(rested_grove()))
  spot = ask_to_fell(tab, "Cancel")
  press_at(tab, laptop, spot)
  tab.key_down("d")
  press_down(tab, laptop, (spot.0 - 60.0, spot.1))
  expect lit_pads(tab) == ["Space", "D"]
}

test "a finger that leaves a pad between the halves of a double tap doesn't let the second through" {
  set_time_limit(120s)
  (tab, spot) = prepare(phone, :dismiss, "tab")
  touch(tab, css("[aria-label=Drone]"), 2)
  press_at(tab, phone, spot)
  tab.finger_up(finger: 2)
  before = tab.screen()
  press_at(tab, phone, spot)
  expect tab.screen() == before and not tab.is_visible("Dismiss")
}

test "a button that stays where it is takes both halves of a double press" {
  set_time_limit(120s)
  device = each(laptop, phone)
  tab = open_resumed(device, json.encode(rested_grove()))
  tab.focus(in_tree(2, "Longer"))
  spot = spot_of(tab, in_tree(2, "Longer"))
  for _ in 0..2 { press_at(tab, device, spot) }
  expect text_of(tab, ".roster .strip small") == "1 beat | 11 beats | 3 beats"
}
