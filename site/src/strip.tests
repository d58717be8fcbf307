import browser
import json
import test_tabs { BrowserTab, css, wait }
import ./playing { Device, hold_for, in_tree, marks_in, open_page, open_saved, text_of }
import ./rules/note { Note }
import ./rules/saves { hollowed, three_trees }
import ./speaker { Output }

data FakeOutput { seconds: F64 = 0.0 }

FakeOutput is Output {
  fn delay_seconds(self, _context: AudioContext) -> F64 { @seconds }
}

with test_tabs, Output = FakeOutput {}

test "a call and its answer have strips that line up, and a draft has none" {
  set_time_limit(120s)
  tab = open_page()
  hold_for(tab, "space", 600ms)
  hold_for(tab, "s", 300ms)
  hold_for(tab, "d", 200ms)
  wait(500ms)
  expect tab.count(css(".strip")) == 0
  tab.press("n")
  wait(1440ms + 700ms)
  hold_for(tab, "f", 200ms)
  wait(1s)
  tab.press("n")
  expect text_of(tab, ".roster .strip small") == "3 beats | 3 beats"
  expect marks_in(tab, 1, "mark-drone") == [(0, 600)]
  expect marks_in(tab, 1, "mark-pulse") == [(600, 160), (760, 140)]
  expect marks_in(tab, 1, "mark-hoot") == [(900, 200)]
  expect marks_in(tab, 2, "mark-high_hoot") == [(700, 200)]
    and tab.count(css(".roster .round i")) == 5
  boxes = tab.bounding_boxes(css(".roster .round"))
  expect (boxes[0].x, boxes[0].width) == (boxes[1].x, boxes[1].width)
}

test "a marker follows the count along each strip that's repeating, from the top" {
  set_time_limit(120s)
  tab = open_page()
  for time in [900ms, 1500ms] {
    hold_for(tab, "space", time)
    tab.press("n")
  }

  tab.press("p")
  expect tab.count(css(".marker")) == 0
  wait(500ms)
  tab.set_frame_rate(50)
  tab.press("p")
  wait(1200ms)
  expect 220 <= marks_in(tab, 1, "marker")[0].0 <= 240
  expect 1180 <= marks_in(tab, 2, "marker")[0].0 <= 1200
  tab.click(in_tree(1, "Repeat"))
  expect tab.count(css(".roster .marker")) == 1 and 1180 <= marks_in(tab, 2, "marker")[0].0 <= 1200
}

test "the count waits for the sound to start, after a reload" {
  set_time_limit(120s)
  tab = open_page()
  hold_for(tab, "space", 900ms)
  tab.press("n")
  tab.reload()
  tab.press("p")
  wait(700ms)
  hold_for(tab, "d", 200ms)
  tab.press("n")
  expect 600 <= marks_in(tab, 2, "mark-hoot")[0].0 < 700
}

test "the marker waits for slow speakers" {
  set_time_limit(120s)
  Output.seconds = 0.3
  tab = open_page()
  hold_for(tab, "space", 900ms)
  wait(500ms)
  tab.set_frame_rate(50)
  tab.press("n")
  wait(280ms)
  expect marks_in(tab, 1, "marker")[0].0 == 0
  wait(520ms)
  expect 480 <= marks_in(tab, 1, "marker")[0].0 <= 500
}

// Every tree but the second has the note.
fn open_sized(trees: Int, width: Int, height: Int, note: Note? = none) -> BrowserTab {
  var saved = hollowed(List.filled_by(trees, i => 5 + i))
  for edit one in saved.trees {
    (one.phrase, one.is_repeating) = (three_trees().trees[2].phrase, true)
    if one.seed != 6 { one.stop.note = note }
  }

  device = Device { width, height, has_touch_screen: each(true, false) }
  open_saved(json.encode(saved), device: device, frame_rate: 25)
}

fn bottom_of(tab: BrowserTab, selector: Str) -> F64 {
  box = tab.bounding_box(css(selector))
  box.y + box.height
}

test "on a laptop, seven strips, their stopping notes and the credit fit without scrolling" {
  set_time_limit(120s)
  note = each<Note?>(none, :c_sharp2)
  tab = open_sized(7, 1366, 768, note: note)
  expect tab.count(css(".stop")) == if note is none { 0 } else { 6 }
  boxes = tab.bounding_boxes(css(".roster .round"))
  expect boxes.all(box => (box.x, box.width) == (boxes[0].x, boxes[0].width))
  expect tab.count(css(".roster .strip")) == 7 and bottom_of(tab, ".panel > footer") <= 758.0
  expect not tab.overflows_horizontally(css(".panel"))
}

test "on a phone, Rest, Leave and the beat are on the first screen with the pads" {
  set_time_limit(120s)
  tab = open_sized(2, 390, 800)
  expect [".pads", ".commands", ".beat .strip"].all(part => bottom_of(tab, part) <= 800.0)
  expect not tab.overflows_horizontally(css("html"))

  tab.press("p")
  for _ in 0..2 {
    wait(60ms)
    expect lamp_light(tab) > 0.85 and tab.count(css(".beat .marker")) == 1
    wait(400ms)
    expect lamp_light(tab) < 0.15
    wait(20ms)
  }
}

fn lamp_light(tab: BrowserTab) -> F64 {
  style = tab.attribute(css(".lamp div"), "style") else panic("the lamp has no style")
  style.replace("opacity: ", "").cut(';').0.to_float() else panic("the lamp has no opacity")
}
