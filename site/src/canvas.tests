// Reads whole trunks back off the canvas, and compares them with the save and the figures.
import json
import test_tabs { BrowserTab, css, wait }
import ./playing { hold_for, in_tree, open_page, open_saved, saved_grove, text_of, tiles_eaten }
import ./rules/snapshot { Snapshot, TreeSnapshot }
import ./rules/trunk { Ring, Spot, Trunk }
import ./rules/voice { Voice }
import ./tiles { Drawing }

with test_tabs

fn as_letters(ring: Ring) -> Text {
  (left, right) = (ring.left.reach - ring.left.gone - 2, ring.right.reach - ring.right.gone - 2)
  "BB{"w".repeat(left)}{".".repeat(ring.left.gone + ring.right.gone)}{"w".repeat(right)}BB"
}

// Expects the canvas to show every tile of a saved tree, and returns the widths that it shows.
fn expect_drawn(tab: BrowserTab, index: Int) -> List<Int> {
  saved = saved_grove(tab)
  drawing = Drawing.of(tab, saved.trees[index].seed, index, saved.front)
  var widths = List<Int>()
  for number, ring in saved.trees[index].trunk.rings {
    row = drawing.read_ring(number, ring.left.reach, ring.right.reach)
    expect (number, row) == (number, as_letters(ring))
    widths.push(row.bytes.count(letter => letter == '.'))
  }

  widths
}

fn ladder_of(widths: [Int]) -> List<Text> {
  Voice.of(widths).modes.map(mode => "{mode.hz.to_fixed(0)} Hz")
}

// Lets the loose tiles land, the glow fade and the grove be saved.
fn settle() { wait(3s) }

test "the hollow opens on the canvas as tiles fall, and the overtones are those of what's drawn" {
  set_time_limit(240s)
  tab = open_page()
  var eaten = 0
  for key in ["space", "d"] {
    hold_for(tab, key, 6s)
    tab.press("r")
    settle()
    widths = expect_drawn(tab, 0)
    expect tab.texts(css(".ladder small")) == ladder_of(widths)
    expect tiles_eaten(tab) == widths.sum() - 96 and tiles_eaten(tab) > eaten + 10
    eaten = tiles_eaten(tab)
    tab.press("r")
  }
}

test "a trunk that's eaten at the back is drawn with the hollow that it has now" {
  set_time_limit(240s)
  tab = open_page()
  hold_for(tab, "space", 450ms)
  tab.press("n")
  wait(10s)
  for row in [1, 2] { tab.click(in_tree(row, "Rest")) }
  tab.press("p")
  settle()
  widths = expect_drawn(tab, 0)
  expect widths.sum() > 96 + 20 and expect_drawn(tab, 1).sum() == 96
  tab.click(in_tree(1, "Play"))
  expect tab.texts(css(".ladder small")) == ladder_of(widths)
}

// No two of these have the same hollow, and none is symmetrical.
fn carved(seed: Int) -> TreeSnapshot {
  var wood = Trunk.grow(seed)
  for ring in 0..48 {
    for _ in 0..1 + (ring + 3 * seed) % 11 { _ = wood.bite(Spot { ring, side: :left }) }
    for _ in 0..1 + (ring / 2 + seed) % 7 { _ = wood.bite(Spot { ring, side: :right }) }
  }

  TreeSnapshot { seed, trunk: wood, is_resting: true }
}

test "every trunk of a full grove shows the bites that another tab took from it" {
  set_time_limit(240s)
  young = List.filled_by(7, seed => TreeSnapshot { ..carved(seed), trunk: Trunk.grow(seed) })
  tab = open_saved(json.encode(Snapshot { trees: young, front: 2 }))
  wait(400ms)
  tab.store(:local, "grove", json.encode(Snapshot { trees: List.filled_by(7, carved), front: 2 }))
  wait(400ms)
  for index in 0..7 {
    expect expect_drawn(tab, index) == carved(index).trunk.widths()
  }
}
