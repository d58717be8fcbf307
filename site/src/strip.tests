import test_tabs { css, wait }
import ./playing { hold_for, in_tree, marks_in, open_page, text_of }

with test_tabs

test "a call and its answer have strips that line up, and a draft has none" {
  set_time_limit(120s)
  tab = open_page()
  hold_for(tab, "space", 600ms)
  hold_for(tab, "s", 300ms)
  hold_for(tab, "d", 200ms)
  expect tab.count(css(".strip")) == 0
  tab.press("n")
  wait(1440ms + 700ms)
  hold_for(tab, "f", 200ms)
  wait(1s)
  tab.press("n")
  expect text_of(tab, ".roster .strip small") == "3 beats | 3 beats"
  expect marks_in(tab, 1, "mark-drone") == [(0, 600)]
  expect marks_in(tab, 1, "mark-pulse") == [(600, 160), (760, 140)]
  expect marks_in(tab, 1, "mark-hoot") == [(900, 200)]
  expect marks_in(tab, 2, "mark-high_hoot") == [(700, 200)]
    and tab.count(css(".roster .round i")) == 5
  boxes = tab.bounding_boxes(css(".roster .round"))
  expect (boxes[0].x, boxes[0].width) == (boxes[1].x, boxes[1].width)
}

test "a marker follows the count along each strip that's repeating, from the top" {
  set_time_limit(120s)
  tab = open_page()
  for time in [900ms, 1500ms] {
    hold_for(tab, "space", time)
    tab.press("n")
  }

  tab.press("p")
  expect tab.count(css(".marker")) == 0
  tab.set_frame_rate(50)
  tab.press("p")
  wait(1200ms)
  expect 220 <= marks_in(tab, 1, "marker")[0].0 <= 240
  expect 1180 <= marks_in(tab, 2, "marker")[0].0 <= 1200
  tab.click(in_tree(1, "Repeat"))
  expect tab.count(css(".roster .marker")) == 1 and 1180 <= marks_in(tab, 2, "marker")[0].0 <= 1200
}
