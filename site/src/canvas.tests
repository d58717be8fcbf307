// Reads whole trunks back off the canvas, and compares them with the save and the figures.
import json
import test_tabs { BrowserTab, TestColor, css, wait }
import ./picture/layout { Place, Stage }
import ./playing { hold_for, in_tree, open_page, open_saved, saved_grove, text_of, tiles_eaten }
import ./rules/snapshot { Snapshot, TreeSnapshot }
import ./rules/trunk { Ring, Spot, Trunk }
import ./rules/voice { Voice }

with test_tabs

// B is bark, w is wood and a dot is the hollow. A resting termite is none of those, but one that's
// awake has the colors of wood, so a tree has to be rested before it's read.
fn material(color: TestColor) -> Text? {
  if color.r < 20 { return "." }
  if color.g > color.r + 20 and color.g > color.b and color.g > 120 { return "B" }
  if color.r > 150 and color.r > color.b + 5 { return "w" }
  none
}

// A termite may cover the middle of a tile, so this looks around it too.
fn read_tile(tab: BrowserTab, x: F64, y: F64, size: F64) -> Text {
  for down in [0.0, 0.3, -0.3] {
    for across in [0.0, 0.3, -0.3] {
      color = tab.color_at(css("canvas"), x + across * size, y + down * size)
      if material(color) is some(letter) { return letter }
    }
  }

  "?"
}

fn as_letters(ring: Ring) -> Text {
  (left, right) = (ring.left.reach - ring.left.gone - 2, ring.right.reach - ring.right.gone - 2)
  "BB{"w".repeat(left)}{".".repeat(ring.left.gone + ring.right.gone)}{"w".repeat(right)}BB"
}

// Expects the canvas to show every tile of a saved tree, and returns the widths that it shows.
fn expect_drawn(tab: BrowserTab, index: Int) -> List<Int> {
  saved = saved_grove(tab)
  box = tab.bounding_box(css("canvas"))
  place = Stage { width: box.width, height: box.height }.place(index, saved.front)
  bends = layout.bends(saved.trees[index].seed)
  var widths = List<Int>()
  for number, ring in saved.trees[index].trunk.rings {
    y = place.y - place.tile * (F64(number) + 0.5)
    var row = ""
    for tile in -ring.left.reach..ring.right.reach {
      row += read_tile(tab, place.x + place.tile * (bends[number] + F64(tile) + 0.5), y, place.tile)
    }

    expect (number, row) == (number, as_letters(ring))
    widths.push(row.bytes.count(letter => letter == '.'))
  }

  widths
}

fn ladder_of(widths: [Int]) -> List<Text> {
  Voice.of(widths).modes.map(mode => "{mode.hz.to_fixed(0)} Hz")
}

// Lets the loose tiles land, the glow fade and the grove be saved.
fn settle() { wait(3s) }

test "the hollow opens on the canvas as tiles fall, and the overtones are those of what's drawn" {
  set_time_limit(240s)
  tab = open_page()
  var eaten = 0
  for key in ["space", "d"] {
    hold_for(tab, key, 6s)
    tab.press("r")
    settle()
    widths = expect_drawn(tab, 0)
    expect tab.texts(css(".ladder small")) == ladder_of(widths)
    expect tiles_eaten(tab) == widths.sum() - 96 and tiles_eaten(tab) > eaten + 10
    eaten = tiles_eaten(tab)
    tab.press("r")
  }
}

test "a trunk that's eaten at the back is drawn with the hollow that it has now" {
  set_time_limit(240s)
  tab = open_page()
  hold_for(tab, "space", 450ms)
  tab.press("n")
  wait(10s)
  for row in [1, 2] { tab.click(in_tree(row, "Rest")) }
  tab.press("p")
  settle()
  widths = expect_drawn(tab, 0)
  expect widths.sum() > 96 + 20 and expect_drawn(tab, 1).sum() == 96
  tab.click(in_tree(1, "Play"))
  expect tab.texts(css(".ladder small")) == ladder_of(widths)
}

// No two of these have the same hollow, and none is symmetrical.
fn carved(seed: Int) -> TreeSnapshot {
  var wood = Trunk.grow(seed)
  for ring in 0..48 {
    for _ in 0..1 + (ring + 3 * seed) % 11 { _ = wood.bite(Spot { ring, side: :left }) }
    for _ in 0..1 + (ring / 2 + seed) % 7 { _ = wood.bite(Spot { ring, side: :right }) }
  }

  TreeSnapshot { seed, trunk: wood, is_resting: true }
}

test "every trunk of a full grove shows the bites that another tab took from it" {
  set_time_limit(240s)
  young = List.filled_by(7, seed => TreeSnapshot { ..carved(seed), trunk: Trunk.grow(seed) })
  tab = open_saved(json.encode(Snapshot { trees: young, front: 2 }))
  wait(400ms)
  tab.store(:local, "grove", json.encode(Snapshot { trees: List.filled_by(7, carved), front: 2 }))
  wait(400ms)
  for index in 0..7 {
    expect expect_drawn(tab, index) == carved(index).trunk.widths()
  }
}
