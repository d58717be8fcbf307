// The saves that tests open: whole, damaged, from earlier versions, and with hollows made to order.
import json
import ./gesture { Gesture }
import ./phrase { Cue, Phrase }
import ./snapshot { Snapshot, TreeSnapshot }
import ./trunk { Ring, Side, Span, Spot, Trunk }

// The trees have lost 1, 2 and 3 tiles from one spot, and their phrases last 1, 2 and 3 beats.
pub fn three_trees() -> Snapshot {
  trees = [1, 2, 3].map(number => {
    var wood = Trunk.grow(100 + number)
    for _ in 0..number { _ = wood.bite(Spot { ring: 0, side: :left }) }
    TreeSnapshot {
      seed: 100 + number,
      trunk: wood,
      phrase: Phrase {
        cues: [Cue { at_ms: 0, gesture: Gesture { is_droning: true } }],
        length_ms: 480 * number,
      },
      is_repeating: true,
    }
  })

  Snapshot { trees, front: 2, next_seed: 105, felled: [100, 104] }
}

pub fn damaged(part: Str, replacement: Str) -> Text {
  whole = json.encode(three_trees())
  if not whole.contains(part) { panic("the save has no such part") }
  whole.replace(part, replacement)
}

pub fn before_stopping_notes() -> Text { damaged(`"stop":{"revision":0},`, "") }

// A save of a Ghost gum as it grew, and a second tree whose rings have been written by hand.
pub fn with_edited_trunk(seed: Int, rings: [Ring]) -> Text {
  rows = rings.map(ring => "\{\"left\":{written(ring.left)},\"right\":{written(ring.right)}}")
  `{"trees":[{"seed":3,"trunk":GROWN},{"seed":SEED,"trunk":{"rings":[ROWS]}}]}`
    .replace("GROWN", json.encode(Trunk.grow(3)))
    .replace("SEED", "{seed}")
    .replace("ROWS", rows.join(","))
}

fn written(span: Span) -> Text { json.fill(`{"reach":?,"gone":?}`, span.reach, span.gone) }

// Trees with these seeds, each of which has lost a tile. The seeds 0 to 11 give every name once.
pub fn hollowed(seeds: [Int]) -> Snapshot {
  trees = seeds.map(seed => {
    var wood = Trunk.grow(seed)
    _ = wood.bite(Spot { ring: 0, side: :left })
    TreeSnapshot { seed, trunk: wood }
  })

  Snapshot { trees }
}

// A tree that has lost this many tiles, a ring at a time from its foot.
pub fn eaten_by(seed: Int, tiles: Int) -> TreeSnapshot {
  var wood = Trunk.grow(seed)
  for bite in 0..tiles {
    _ = wood.bite(Spot { ring: bite % 48, side: Side.all[bite / 48 % 2] })
  }

  TreeSnapshot { seed, trunk: wood }
}

// A Ghost gum whose hollow has the same width in every ring, with 5 more tiles on each side.
pub fn even_hollow(width: Int) -> Snapshot {
  [left, right] = [width / 2, width - width / 2].map(gone => Span { reach: gone + 5, gone })
    else panic("there are two sides")
  trunk = Trunk { rings: List.filled(48, Ring { left, right }) }
  Snapshot { trees: [TreeSnapshot { seed: 3, trunk }] }
}

// A save that has an untouched Ironbark, and hollowed trees with these seeds.
pub fn with_untouched(seeds: [Int]) -> Snapshot {
  var saved = hollowed(seeds)
  saved.trees.insert(0, TreeSnapshot { seed: 4, trunk: Trunk.grow(4) })
  saved
}
