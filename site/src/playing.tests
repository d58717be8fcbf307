// Steps that the page tests share.
import json
import test_tabs { BoundingBox, BrowserTab, css, open_blank_tab, wait }
import ./rules/snapshot { Snapshot }

pub data Device { width: Int, height: Int, has_touch_screen: Bool = false }

const desktop = Device { width: 1280, height: 800 }
pub const laptop = Device { width: 1366, height: 768 }
pub const phone = Device { width: 390, height: 844, has_touch_screen: true }

// Frames are slow to run, so there are few unless a test asks for more.
const usual_frame_rate = 5

// Opens the page on whatever the browser's other tabs have saved.
pub fn open_page(device: Device = desktop) -> BrowserTab {
  visit_page(blank_tab(device, "tab"), usual_frame_rate)
}

// Opens the page on what an earlier visit saved.
pub fn open_saved(
  text: Str?,
  device: Device = desktop,
  browser: Str = "tab",
  frame_rate: Int = usual_frame_rate,
) -> BrowserTab {
  tab = blank_tab(device, browser)
  tab.store(:local, "grove", text)
  visit_page(tab, frame_rate)
}

// The click lets the sound in.
pub fn open_on_phone() -> BrowserTab {
  tab = open_page(device: phone)
  tab.click(css("h1"))
  tab
}

fn blank_tab(device: Device, browser: Str) -> BrowserTab {
  tab = open_blank_tab(browser: browser)
  if device.has_touch_screen { tab.add_touch_screen() }
  tab.resize(device.width, device.height)
  tab
}

fn visit_page(take tab: BrowserTab, frame_rate: Int) -> BrowserTab {
  tab.set_frame_rate(frame_rate)
  tab.visit("/")
  wait(250ms)
  tab
}

pub fn saved_grove(tab: BrowserTab) -> Snapshot {
  json.try_decode<Snapshot>(tab.stored(:local, "grove") else "") else panic("nothing is saved")
}

// The button in a row, counted from 1, whose label begins with this word.
pub fn in_tree(row: Int, verb: Str) -> Text {
  css(".roster li:nth-child({row}) [aria-label^={verb}]")
}

pub fn begin_another(tab: BrowserTab) {
  hold_for(tab, "space", 450ms)
  tab.press("n")
}

pub fn hold_for(tab: BrowserTab, key: Str, time: Duration) {
  tab.key_down(key)
  wait(time)
  tab.key_up(key)
}

pub fn text_of(tab: BrowserTab, selector: Str) -> Text { tab.texts(css(selector)).join(" | ") }

pub fn tiles_eaten(tab: BrowserTab) -> Int {
  text_of(tab, ".eaten").cut(' ').0.to_int() else panic("the readout has no count")
}

// Brings each tree to the front, to read its count.
pub fn eaten_from_each(tab: BrowserTab) -> List<Int> {
  List.filled_by(tab.count(css(".roster li")), row => {
    tab.click(in_tree(row + 1, "Play"))
    tiles_eaten(tab)
  })
}

pub fn chosen_note(tab: BrowserTab) -> Text { text_of(tab, ".notes [aria-pressed=true]") }

// The keys of the pads that are lit.
pub fn lit_pads(tab: BrowserTab) -> List<Text> { tab.texts(css(".pad[aria-pressed=true] kbd")) }

pub fn tree_names(tab: BrowserTab) -> List<Text> { tab.texts(css(".name span")) }

pub fn notices(tab: BrowserTab) -> List<Text> {
  tab.texts(css("[data-kind=warning]")).map(text => text.replace(" ×", ""))
}

// Measures a row's strip on the screen. Each mark of a class is given by its place and its width,
// in milliseconds.
pub fn marks_in(tab: BrowserTab, row: Int, class: Str) -> List<(Int, Int)> {
  strip = ".roster li:nth-child({row}) .round"
  whole = tab.bounding_box(css(strip))
  scale = F64(tab.count(css("{strip} span")) * 480) / whole.width
  tab.bounding_boxes(css("{strip} .{class}"))
    .map(box => (to_tens((box.x - whole.x) * scale), to_tens(box.width * scale)))
}

fn to_tens(ms: F64) -> Int {
  10 * ((ms / 10.0).round().to_int() else panic("it has no size"))
}

pub fn middle_of(box: BoundingBox) -> (F64, F64) {
  (box.x + box.width / 2.0, box.y + box.height / 2.0)
}

// The middle of something, measured from the window's corner.
pub fn spot_of(tab: BrowserTab, target: Str) -> (F64, F64) { middle_of(tab.bounding_box(target)) }

// Puts a finger on the middle of something.
pub fn touch(tab: BrowserTab, target: Str, finger: Int) {
  (x, y) = middle_of(BoundingBox { ..tab.bounding_box(target), x: 0.0, y: 0.0 })
  tab.finger_down(target, x, y, finger: finger)
}

pub fn tap_with(tab: BrowserTab, target: Str, finger: Int) {
  touch(tab, target, finger)
  tab.finger_up(finger: finger)
}
