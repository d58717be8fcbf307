import json
import ./rules/saves { hollowed, three_trees }

test "the notice counts what was rescued and what was lost" {
  saved = three_trees()
  expect of_rescue(Rescue { saved }) == "Your saved grove was damaged. Rescued: 3 trees."
  expect of_rescue(Rescue { saved, lost_trees: 1, lost_phrases: 2 })
    .ends_with("Lost: 1 tree and 2 phrases.")
}

test "an eighth tree is reported as lost" {
  text = json.encode(hollowed([0, 1, 2, 3, 4, 5, 6, 7]))
  expect of_rescue(Rescue.of(text)).ends_with("Rescued: 7 trees. Lost: 1 tree.")
}

test "two copies get one notice, and none if both are whole" {
  expect of_copies(false, false, Set()) is none
  expect of_copies(true, true, Set.of([3, 4]))
    == "Your saved grove was damaged, so it was opened from a spare copy. "
      + "The spare copy of your grove was damaged. Lost: Ghost gum and Ironbark."
}
