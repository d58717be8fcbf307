// Presses twice on a spot where the first press changes what lies there.
import json
import test_tabs { BrowserTab, css, open_blank_tab, wait }
import ./playing { in_tree, saved_grove, text_of }
import ./rules/saves { three_trees }
import ./rules/snapshot { Snapshot }

with test_tabs

type Device = laptop | phone

fn open_on(device: Device, text: Str) -> BrowserTab {
  tab = open_blank_tab()
  if device == :phone { tab.add_touch_screen() }
  if device == :phone { tab.resize(390, 844) } else { tab.resize(1366, 768) }
  tab.store(:local, "grove", text)
  tab.set_frame_rate(5)
  tab.visit("/")
  tab.press("p")
  tab
}

// Of three rested trees that repeat, the second is in front, with a kept phrase of 9 beats.
fn rested_grove() -> Snapshot {
  var saved = Snapshot { ..three_trees(), front: 1 }
  for edit kept in saved.trees { kept.is_resting = true }
  if edit saved.trees[1].phrase is some(kept) { kept.length_ms = 9 * 480 }
  saved
}

// The middle of something, measured from the window's corner.
fn spot_of(tab: BrowserTab, target: Str) -> (F64, F64) {
  box = tab.bounding_box(target)
  (box.x + box.width / 2.0, box.y + box.height / 2.0)
}

fn press_down(tab: BrowserTab, device: Device, spot: (F64, F64)) {
  top = css(if tab.count(css("dialog")) > 0 { "dialog" } else { "main" })
  box = tab.bounding_box(top)
  (x, y) = (spot.0 - box.x, spot.1 - box.y)
  if device == :phone { return tab.finger_down(top, x, y) }
  tab.point_at(top, x, y)
  tab.pointer_down()
}

fn lift(tab: BrowserTab, device: Device) {
  if device == :phone { tab.finger_up() } else { tab.pointer_up() }
}

fn press_at(tab: BrowserTab, device: Device, spot: (F64, F64)) {
  press_down(tab, device, spot)
  lift(tab, device)
}

// Returns the spot of the answer.
fn ask_to_fell(tab: BrowserTab, answer: Str) -> (F64, F64) {
  tab.click(in_tree(1, "Fell"))
  wait(1s)
  spot_of(tab, answer)
}

test "a double press on Fell it leaves the front tree repeating its phrase" {
  set_time_limit(120s)
  device = each(Device.all)
  tab = open_on(device, json.encode(rested_grove()))
  spot = ask_to_fell(tab, "Fell it")
  press_at(tab, device, spot)
  wait(each(60ms, 120ms, 250ms))
  press_at(tab, device, spot)
  expect saved_grove(tab).trees.map(kept => kept.is_repeating) == [true, true]
  tab.press("n")
  expect text_of(tab, ".roster .strip small") == "9 beats | 3 beats"
}

test "a double press on Cancel leaves a draft alone, and a press a second later plays" {
  set_time_limit(120s)
  (device, under) = each((Device.laptop, "Space Drone"), (Device.phone, "Hoot"))
  var saved = rested_grove()
  (saved.trees[1].is_draft, saved.trees[1].is_repeating) = (true, false)
  tab = open_on(device, json.encode(saved))
  spot = ask_to_fell(tab, "Cancel")
  press_at(tab, device, spot)
  wait(120ms)
  press_at(tab, device, spot)
  wait(1s)
  tab.press("r")
  expect saved_grove(tab).trees.map(kept => kept.phrase) == saved.trees.map(kept => kept.phrase)
  press_down(tab, device, spot)
  expect text_of(tab, ".pad[aria-pressed=true]") == under
}
