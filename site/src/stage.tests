import json
import test_tabs { BrowserTab, css, wait }
import ./picture/layout { Place }
import ./playing { hold_for, in_tree, open_page, open_saved, text_of, tiles_eaten }
import ./rules/snapshot { Snapshot, TreeSnapshot }
import ./rules/trunk { Ring, Span, Trunk }

with test_tabs

// The lower half of its hollow is 8 tiles wide, 5 of them on the left, and the upper half is 2.
fn stepped_trunk() -> Trunk {
  wide = Ring { left: Span { reach: 9, gone: 5 }, right: Span { reach: 9, gone: 3 } }
  narrow = Ring { left: Span { reach: 9, gone: 1 }, right: Span { reach: 9, gone: 1 } }
  Trunk { rings: List.filled(24, wide) + List.filled(24, narrow) }
}

fn open_with(wood: Trunk) -> BrowserTab {
  tab = open_saved(json.encode(Snapshot { trees: [TreeSnapshot { seed: 3, trunk: wood }] }))
  wait(1s)
  tab
}

fn front_place(tab: BrowserTab) -> Place {
  box = tab.bounding_box(css("canvas"))
  Stage { width: box.width, height: box.height }.front()
}

// The color of a tile, counted from the first on the right of the middle.
fn tile_color(tab: BrowserTab, place: Place, ring: Int, tile: Int) -> test_tabs.TestColor {
  x = place.x + place.tile * (layout.bends(3)[ring] + F64(tile) + 0.5)
  tab.color_at(css("canvas"), x, place.y - place.tile * (F64(ring) + 0.5))
}

// Reads a ring off the canvas, with B for bark, w for wood and a dot for the hollow.
fn read_ring(tab: BrowserTab, ring: Int) -> Text {
  place = front_place(tab)
  var row = ""
  for tile in -9..9 {
    color = tile_color(tab, place, ring, tile)
    row += if color.r < 40 { "." } else if color.r > color.g { "w" } else { "B" }
  }

  row
}

test "the canvas and the figures show the same hollow" {
  tab = open_with(stepped_trunk())

  // No termite is standing on these two rings.
  expect read_ring(tab, 4) == "BBww........wwwwBB"
  expect read_ring(tab, 39) == "BBwwwwww..wwwwwwBB"

  // 65.4 Hz solves the equation for two pipes in rules/air.tests.
  expect text_of(tab, ".readout h2, .readout span")
    == "Warm and woody | C2 · 65 Hz | 144 tiles eaten · 25%"
  expect text_of(tab, ".name span, .name small") == "Ghost gum | C2 · 25%"
  expect tab.bounding_box(css(".gauge div")).width
    .is_near(tab.bounding_box(css(".gauge")).width / 4.0, 0.5)
}

test "the air glows where the chosen overtone rings, and brightly only while it's blown" {
  tab = open_with(Trunk.grow(3))
  place = front_place(tab)
  tab.press("r")
  tab.press("left")
  wait(1s)

  // The first overtone is still a third of the way up, and rings hardest at two thirds.
  expect tile_color(tab, place, 32, 0).g < 80
  tab.key_down("space")
  wait(1s)
  expect tile_color(tab, place, 32, 0).g > 200 and tile_color(tab, place, 16, 0).g < 40
}

test "with only bark left, playing eats nothing and the page says why" {
  shell = Span { reach: 9, gone: 7 }
  tab = open_with(Trunk { rings: List.filled(48, Ring { left: shell, right: shell }) })
  hold_for(tab, "space", 5s)
  expect text_of(tab, ".eaten") == "576 tiles eaten · 100%"
  expect text_of(tab, ".hint").ends_with("never touch the bark.")
}

// test/real_hidden.mjs listens to the phrase meanwhile.
test "a hidden tab loses no tile, and doesn't make up the time once it's shown" {
  set_time_limit(120s)
  tab = open_page()
  hold_for(tab, "space", 1s)
  tab.press("n")
  tab.click(in_tree(1, "Play"))
  wait(4s)
  eaten = tiles_eaten(tab)
  tab.hide()
  wait(10s)
  expect tiles_eaten(tab) == eaten and eaten > 0
  tab.show()

  // Some 2 tiles fall each second, so making up ten seconds would take about 20 more.
  wait(4s)
  expect 3 <= tiles_eaten(tab) - eaten <= 15
}

test "on a phone, the picture and the pads fit on the first screen" {
  tab = open_page()
  tab.resize(360, 640)
  wait(500ms)
  pads = tab.bounding_box(css(".pads"))
  expect pads.y + pads.height <= 640.0 and not tab.overflows_horizontally(css("html"))
}

test "a trunk that's left keeps its own figures, and glows with its own phrase" {
  tab = open_with(stepped_trunk())
  for key in ["r", "left", "left"] { tab.press(key) }
  tab.key_down("space")
  wait(1s)
  tab.press("n")
  wait(3s)
  expect text_of(tab, ".name span, .name small") == "Ghost gum | C2 · 25% | Ironbark | G2 · 0%"

  box = tab.bounding_box(css("canvas"))
  plot = Stage { width: box.width, height: box.height }.place(0, 1)
  expect tile_color(tab, plot, 4, 0).g > 150
  tab.press("p")
  wait(1s)
  expect tile_color(tab, plot, 4, 0).g < 80
}
