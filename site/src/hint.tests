import json
import test_tabs
import ./playing { open_saved, text_of, tiles_eaten }
import ./rules/saves { eaten_by }
import ./rules/snapshot { Snapshot }

with test_tabs

test "the first tree's hint moves on as it's eaten" {
  set_time_limit(120s)
  (tiles, hint) = each(
    (49, "Keep blowing. The termites gather where the air glows."),
    (50, "Move left and right. Each overtone carves its own chambers."),
    (99, "Move left and right. Each overtone carves its own chambers."),
    (100, "Add pulses and hoots as you drone."),
    (159, "Add pulses and hoots as you drone."),
    (160, "When you like a phrase, leave it repeating and begin another."),
  )

  tab = open_saved(json.encode(Snapshot { trees: [eaten_by(3, tiles)] }))
  expect tiles_eaten(tab) == tiles and text_of(tab, ".hint") == hint
}

test "the second tree has two hints, and then none" {
  set_time_limit(120s)
  (tiles, hint) = each(
    (0, "A fresh trunk. Try another overtone on this one."),
    (1, "Termites go on eating a trunk that repeats, until you rest them."),
    (49, "Termites go on eating a trunk that repeats, until you rest them."),
    (50, ""),
  )

  tab = open_saved(json.encode(Snapshot { trees: [eaten_by(3, 7), eaten_by(4, tiles)], front: 1 }))
  expect tiles_eaten(tab) == tiles and text_of(tab, ".hint") == hint
}
