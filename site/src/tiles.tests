// Reads a trunk's tiles off the canvas.
import test_tabs { BrowserTab, TestColor, css }
import ./picture/layout { Place, Stage }

// Where one tree is drawn.
pub type Drawing { tab: BrowserTab, place: Place, bends: List<F64> }

pub fn Drawing.of(tab: BrowserTab, seed: Int, index: Int, front: Int) -> Drawing {
  box = tab.bounding_box(css("canvas"))
  place = Stage { width: box.width, height: box.height }.place(index, front)
  Drawing { tab, place, bends: layout.bends(seed) }
}

// Tiles are counted from the first on the right of the middle. `across` and `down` are how far to
// look from the tile's own middle, in tiles.
pub fn Drawing.color(self, ring: Int, tile: Int, across: F64 = 0.0, down: F64 = 0.0) -> TestColor {
  x = @place.x + @place.tile * (@bends[ring] + F64(tile) + 0.5 + across)
  y = @place.y - @place.tile * (F64(ring) + 0.5 - down)
  @tab.color_at(css("canvas"), x, y)
}

// Gives a letter for each tile of a ring, out to these reaches.
pub fn Drawing.read_ring(self, ring: Int, left: Int, right: Int) -> Text {
  var row = ""
  for tile in -left..right { row += @read_tile(ring, tile) }
  row
}

// A termite may cover the middle of a tile, so this looks around it too.
fn Drawing.read_tile(self, ring: Int, tile: Int) -> Text {
  for down in [0.0, 0.3, -0.3] {
    for across in [0.0, 0.3, -0.3] {
      if material(@color(ring, tile, across: across, down: down)) is some(letter) { return letter }
    }
  }

  "?"
}

// B is bark, w is wood and a dot is the hollow. A resting termite is none of those, but one that's
// awake has the colors of wood, so a tree has to be rested before a ring with any on it is read.
fn material(color: TestColor) -> Text? {
  if color.r < 20 { return "." }
  if color.g > color.r + 20 and color.g > color.b and color.g > 120 { return "B" }
  if color.r > 150 and color.r > color.b + 5 { return "w" }
  none
}
