// What becomes of the front tree and the sound, when a tree has to wait for room as the page opens.
import ./grove { Grove }
import ./helpers { drone, hoot, play }
import ./saves { hollowed, three_trees, with_untouched }
import ./snapshot { Snapshot }

const six_seeds = [5, 6, 7, 8, 9, 10]

fn front_seed(here: Grove) -> Int { here.trees[here.front].seed }

// A fresh tree that's repeating a drone.
fn played_while_waiting() -> Grove {
  var here = Grove(100)
  play(edit here, drone, 0, 900)
  here.toggle_repeat(100, 1000, date_ms: 0)
  here
}

test "a fresh tree that takes an untouched one's place stays in front, with its new playing" {
  var here = played_while_waiting()
  play(edit here, hoot, 5000, 200)
  here.reopen(with_untouched(six_seeds))
  expect front_seed(here) == 100 and here.has_two_phrases() and here.gave_way.keys() == [4]
}

test "a fresh tree goes on repeating if there's room for it, and is paused if it had to wait" {
  (saved, is_sounding) = each((hollowed(six_seeds), true), (with_untouched(six_seeds), false))
  var here = played_while_waiting()
  here.reopen(saved)
  expect front_seed(here) == 100 and here.is_sounding() == is_sounding
}

test "if the spare copy chooses a tree that then gives way, the highest comes to the front" {
  var saved = Snapshot { ..with_untouched(six_seeds), front: each(1, 3) }
  saved.trees[1].phrase = three_trees().trees[0].phrase
  var here = Grove.open(saved, 100)
  here.hear(0, drone)
  saved.trees.append(hollowed([11]).trees)
  here.top_up(Snapshot { ..saved, front: 0 })
  expect front_seed(here) == 5 and not here.has_two_phrases()
}
