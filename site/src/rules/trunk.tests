test "a young trunk has a narrow hollow, and is wider at its foot than at its crown" (seed: Int) {
  trunk = Trunk.grow(seed)
  expect trunk.widths() == List.filled(48, 2)
  expect trunk.tiles_eaten() == 0 and trunk.percent_eaten() == 0
  expect trunk.rings[0].left.reach > trunk.rings[47].left.reach
}

test "a bite widens one side of one ring" {
  var trunk = Trunk.grow(1)
  expect trunk.bite(Spot { ring: 5, side: :right })
  expect trunk.widths()[4..7] == [2, 3, 2]
  expect trunk.rings[5].right.gone == 2 and trunk.tiles_eaten() == 1
}

test "biting everywhere leaves two tiles of bark all round" (seed: Int) {
  var trunk = Trunk.grow(seed)
  for ring in 0..ring_count {
    for side in Side.all {
      for _ in 0..20 { _ = trunk.bite(Spot { ring, side }) }
      span = trunk.span(Spot { ring, side })
      expect span.reach - span.gone == 2
    }
  }

  expect trunk.percent_eaten() == 100
}

test "the share that's eaten leaves out the bark and the first hollow" {
  ring = Ring { left: Span { reach: 8, gone: 4 }, right: Span { reach: 8, gone: 1 } }
  expect Trunk { rings: List.filled(48, ring) }.percent_eaten() == 30
}
