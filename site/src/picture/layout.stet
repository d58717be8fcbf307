// Where things stand on the stage. A tree is drawn in tiles, from the middle of its foot, so the
// ring numbered n lies between y = -n and y = -n - 1.
import random
import ../rules/trunk { Side, ring_count }

// The room under the front tree, for the mouth and the ladder of overtones.
const apron_pixels = 104.0

// The room over it, for its crown.
const crown_tiles = 10.0

pub data Stage {
  // In CSS pixels, each of which is `pixel_ratio` of the screen's.
  width: F64,
  height: F64,
  pixel_ratio: F64 = 1.0,
  // Whether the person has asked for less motion.
  is_calm: Bool = false,
}

// Where a tree's foot is, how large its tiles are, and how much the dusk dims it.
pub data Place { x: F64, y: F64, tile: F64, haze: F64 = 0.0 }

// `out` is a share of the room beside the front tree, and `size` is about a share of its size.
data Plot { out: F64, uphill_tiles: F64, size: F64 }

const plots = [
  Plot { out: 0.2, uphill_tiles: 5.0, size: 0.5 },
  Plot { out: 0.56, uphill_tiles: 9.0, size: 0.4 },
  Plot { out: 0.85, uphill_tiles: 12.0, size: 0.31 },
]

pub fn Stage.front(self) -> Place {
  ground = @height - apron_pixels
  fit = min(ground / (F64(ring_count) + crown_tiles), @width / 52.0)

  // A whole number of the screen's pixels keeps the grout sharp.
  tile = max((fit * @pixel_ratio).floor(), 2.0) / @pixel_ratio
  Place { x: (@width / 2.0).round(), y: ground, tile }
}

// The trees that aren't being played stand up the hill, by turns on the left and the right. Each
// has its own plot, apart from the seventh, which borrows that of the tree in front.
pub fn Stage.place(self, index: Int, front_index: Int) -> Place {
  near = @front()
  if index == front_index { return near }
  number = if index < 2 * plots.size { index } else { front_index }
  plot = plots[number / 2]
  clearance = 12.0 * near.tile
  room = @width / 2.0 - clearance
  Place {
    x: (near.x + outward(Side.all[number % 2]) * (clearance + room * plot.out)).round(),
    y: (near.y - near.tile * plot.uphill_tiles).round(),
    tile: max(plot.size * min(room / 28.0, near.tile * 1.2), 1.0),
    haze: 0.62 - plot.size,
  }
}

// No trunk is straight. This is how far the middle of each ring lies to the right of the foot's.
pub fn bends(seed: Int) -> List<F64> {
  var rng = random.stream(seed, 2)
  (lean, wave, turns) = (rng.float() * 2.4 - 1.2, rng.float() * 2.0 - 1.0, 4.0 + rng.float() * 3.0)
  List.filled_by(ring_count, ring => {
    height = F64(ring) / F64(ring_count)
    lean * height + wave * (height * turns).sin()
  })
}

pub table outward(side: Side) -> F64 {
  :left  => -1.0
  :right => 1.0
}

// The middle of a tile, which is `depth` tiles out from a ring's middle.
pub fn tile_x(bend: F64, side: Side, depth: Int) -> F64 {
  bend + outward(side) * (F64(depth) + 0.5)
}

pub fn ring_y(ring: F64) -> F64 { -ring - 0.5 }
