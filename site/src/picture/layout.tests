import ../rules/trunk { Spot, Trunk, bark }

// A Span keeps two tiles in its own ring, which is no wall unless they meet those of the next.
test "the bark of each ring overlaps that of the next, as they're drawn" (seed: Int) {
  (wood, offsets) = (Trunk.grow(seed), bends(seed))
  for side in Side.all {
    edges = List.filled_by(ring_count, ring => {
      tile_x(offsets[ring], side, wood.span(Spot { ring, side }).reach)
    })

    for ring in 1..ring_count {
      expect F64(bark) - (edges[ring] - edges[ring - 1]).abs() > 0.5
    }
  }
}
