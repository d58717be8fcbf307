import json
import test_tabs { BrowserTab, css, wait }
import ./playing { hold_for, in_tree, open_page, open_saved, text_of, tiles_eaten }
import ./rules/snapshot { Snapshot, TreeSnapshot }
import ./rules/trunk { Ring, Span, Trunk }
import ./tiles { Drawing }

with test_tabs

// The lower half of its hollow is 8 tiles wide, 5 of them on the left, and the upper half is 2.
fn stepped_trunk() -> Trunk {
  wide = Ring { left: Span { reach: 9, gone: 5 }, right: Span { reach: 9, gone: 3 } }
  narrow = Ring { left: Span { reach: 9, gone: 1 }, right: Span { reach: 9, gone: 1 } }
  Trunk { rings: List.filled(24, wide) + List.filled(24, narrow) }
}

fn open_with(wood: Trunk) -> BrowserTab {
  tab = open_saved(json.encode(Snapshot { trees: [TreeSnapshot { seed: 3, trunk: wood }] }))
  wait(1s)
  tab
}

// The tree that was opened, which is the first, while this one is in front.
fn opened_tree(tab: BrowserTab, front: Int = 0) -> Drawing { Drawing.of(tab, 3, 0, front) }

test "the canvas and the figures show the same hollow" {
  tab = open_with(stepped_trunk())

  // No termite is standing on these two rings.
  expect opened_tree(tab).read_ring(4, 9, 9) == "BBww........wwwwBB"
  expect opened_tree(tab).read_ring(39, 9, 9) == "BBwwwwww..wwwwwwBB"

  // 65.4 Hz solves the equation for two pipes in rules/air.tests.
  expect text_of(tab, ".readout h2, .readout span")
    == "Warm and woody | C2 · 65 Hz | 144 tiles eaten · 25%"
  expect text_of(tab, ".name span, .name small") == "Ghost gum | C2 · 25%"
  expect tab.bounding_box(css(".gauge div")).width
    .is_near(tab.bounding_box(css(".gauge")).width / 4.0, 0.5)
}

test "the air glows where the chosen overtone rings, and brightly only while it's blown" {
  tab = open_with(Trunk.grow(3))
  drawing = opened_tree(tab)
  tab.press("r")
  tab.press("left")
  wait(1s)

  // The first overtone is still a third of the way up, and rings hardest at two thirds.
  expect drawing.color(32, 0).g < 80
  tab.key_down("space")
  wait(1s)
  expect drawing.color(32, 0).g > 200 and drawing.color(16, 0).g < 40
}

test "with only bark left, playing eats nothing and the page says why" {
  shell = Span { reach: 9, gone: 7 }
  tab = open_with(Trunk { rings: List.filled(48, Ring { left: shell, right: shell }) })
  hold_for(tab, "space", 5s)
  expect text_of(tab, ".eaten") == "576 tiles eaten · 100%"
  expect text_of(tab, ".hint").ends_with("never touch the bark.")
}

// test/real_hidden.mjs listens to the phrase meanwhile.
test "a hidden tab loses no tile, and doesn't make up the time once it's shown" {
  set_time_limit(120s)
  tab = open_page()
  hold_for(tab, "space", 1s)
  tab.press("n")
  tab.click(in_tree(1, "Play"))
  wait(4s)
  eaten = tiles_eaten(tab)
  tab.hide()
  wait(10s)
  expect tiles_eaten(tab) == eaten and eaten > 0
  tab.show()

  // Some 2 tiles fall each second, so making up ten seconds would take about 20 more.
  wait(4s)
  expect 3 <= tiles_eaten(tab) - eaten <= 15
}

test "on a phone, the picture and the pads fit on the first screen" {
  tab = open_page()
  tab.resize(360, 640)
  wait(500ms)
  pads = tab.bounding_box(css(".pads"))
  expect pads.y + pads.height <= 640.0 and not tab.overflows_horizontally(css("html"))
}

test "a trunk that's left keeps its own figures, and glows with its own phrase" {
  tab = open_with(stepped_trunk())
  for key in ["r", "left", "left"] { tab.press(key) }
  tab.key_down("space")
  wait(1s)
  tab.press("n")
  wait(3s)
  expect text_of(tab, ".name span, .name small") == "Ghost gum | C2 · 25% | Ironbark | G2 · 0%"

  drawing = opened_tree(tab, front: 1)
  expect drawing.color(4, 0).g > 150
  tab.press("p")
  wait(1s)
  expect drawing.color(4, 0).g < 80
}
