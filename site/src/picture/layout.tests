import ../rules/rescue { Rescue }
import ../rules/saves { with_edited_trunk }
import ../rules/trunk { Ring, RingNumber, Span, Trunk, bark }

// A Span keeps two tiles in its own ring, which is no wall unless they meet those of the next.
fn is_drawn_whole(seed: Int, rings: [Ring]) -> Bool {
  offsets = bends(seed)
  for side in Side.all {
    reaches = rings.map(ring => if side == :left { ring.left.reach } else { ring.right.reach })
    edges = List.filled_by(ring_count, ring => tile_x(offsets[ring], side, reaches[ring]))
    for ring in 1..ring_count {
      if F64(bark) - (edges[ring] - edges[ring - 1]).abs() <= 0.5 { return false }
    }
  }

  true
}

test "the bark of each ring overlaps that of the next, as they're drawn" (seed: Int) {
  expect is_drawn_whole(seed, Trunk.grow(seed).rings)
}

test "a trunk whose outline has been edited opens just if its wall would be drawn whole" (
  number: u16,
  side: Side,
  middle: RingNumber,
) {
  seed = 4 + Int(number)
  (from, to) = each((0, 1), (47, 48), (middle, middle + 1), (middle, 48))
  step = each(-2..=2)
  var rings = Trunk.grow(seed).rings
  for edit ring in rings[from..to] {
    edit span = if side == :left { ring.left } else { ring.right }
    span = Span { reach: min(span.reach + step, 14), gone: 1 }
  }

  text = with_edited_trunk(seed, rings)
  is_whole = is_drawn_whole(seed, rings)
  expect (rescue.read_whole(text) is not none) == is_whole
  expect (Rescue.of(text).saved.tree(seed) is not none) == is_whole
}
