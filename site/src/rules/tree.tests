import ./helpers { blow, chambers, drone_on }

test "leaning on an overtone carves that many chambers above the one at the foot" {
  overtone = each(0..8)
  var tree = Tree.grow(overtone)
  blow(edit tree, drone_on(overtone), 90)
  expect chambers(tree.trunk) == overtone + 1
}

test "a low hoot carves the first overtone's chambers, wherever the tongue is" {
  var tree = Tree.grow(1)
  blow(edit tree, Gesture { ..drone_on(6), hoot: :low }, 90)
  expect chambers(tree.trunk) == 2
}

test "the termites gather where the air rings hardest" {
  var tree = Tree.grow(each(1, 2, 3))
  expect tree.colony.termites.count(termite => termite.height > 24.0) >= 8
  blow(edit tree, drone_on(0), 20)
  expect tree.colony.termites.all(termite => termite.height < 24.0)
}

test "the termites share themselves out among the places that ring" {
  var tree = Tree.grow(each(1, 2, 3))
  blow(edit tree, drone_on(3), 30)
  for peak in [0, 13, 27, 41] {
    expect tree.colony.termites.any(termite => (termite.goal - peak).abs() <= 4)
  }
}

test "the first tile falls within seconds, and minutes open the voice into something huge" {
  var tree = Tree.grow(each(1, 2, 3))
  blow(edit tree, drone_on(3), 3)
  expect 1 <= tree.trunk.tiles_eaten() and tree.voice.character() == "Thin and stuffy"
  blow(edit tree, drone_on(3), 90)
  blow(edit tree, drone_on(1), 90)
  expect tree.voice.character() == "Thunderous" and tree.voice.drone_hz() < 65.0
}

test "each tile that's reported is the one that went" {
  var tree = Tree.grow(1), model = Trunk.grow(1)
  for _ in 0..40 {
    for bite in tree.sound(drone_on(2), 0.25) {
      expect model.span(bite.spot).gone == bite.depth
      expect model.bite(bite.spot)
    }
  }

  expect model == tree.trunk and model.tiles_eaten() > 10
}

test "rested termites keep the voice, and carry on when they're woken" {
  var tree = Tree.grow(1)
  blow(edit tree, drone_on(2), 10)
  loved = copy tree.voice
  tree.is_resting = true
  blow(edit tree, drone_on(5), 60)
  expect tree.voice == loved
  tree.is_resting = false
  blow(edit tree, drone_on(5), 10)
  expect tree.voice != loved
}

test "one habit runs out of food with the necks still standing, and another finds more" {
  var tree = Tree.grow(1)
  blow(edit tree, drone_on(3), 400)
  expect not colony.has_food(tree.trunk, drone_on(3).ringing(tree.voice))
    and chambers(tree.trunk) == 4
  expect colony.has_food(tree.trunk, drone_on(0).ringing(tree.voice))
}

test "playing every overtone in turn eats a trunk out, apart from a lip at its crown" {
  var tree = Tree.grow(1)
  for step in 0..24 {
    if step == 2 { expect not tree.is_eaten_out() }
    blow(edit tree, drone_on(step % 8), 60)
  }

  expect tree.is_eaten_out() and 85 <= tree.trunk.percent_eaten() < 100
}
