import ./gesture { Gesture }
import ./grove { Grove }
import ./saves { before_stopping_notes, damaged, three_trees }

fn seeds_of(found: Rescue) -> List<Int> { found.saved.trees.map(one => Int(one.seed)) }

test "a whole save is read as it is, and a rescue would miss none of its fields" {
  var saved = three_trees()
  (saved.trees[1].is_resting, saved.trees[1].rest_presses) = (true, 3)
  (saved.trees[1].phrase_changes, saved.trees[1].repeat_changes, saved.choices) = (4, 5, 6)
  saved.turn = Turn { date_ms: 10, page_ms: 11 }
  (saved.trees[1].stop, saved.trees[2].stop) =
    (Stop { note: :e2, revision: 9 }, Stop { revision: 2 })
  (saved.trees[1].is_draft, saved.trees[1].is_repeating) = (true, false)
  saved.trees[1].phrase =
    saved.trees[1].phrase.map(one => Phrase { ..one, start_ms: -7, revision: 8 })
  expect read_whole(json.encode(saved)) == saved
  expect Rescue.of(json.encode(saved)) == Rescue { saved }
}

test "a save from before fellings and presses were recorded is whole" {
  text = damaged(`"rest_presses":0,`, "")
    .replace(`"felled":[100,104],`, "")
    .replace(`,"phrase_changes":0`, "")
    .replace(`,"repeat_changes":0`, "")
    .replace(`,"choices":0`, "")
    .replace(`,"turn":{"date_ms":0,"page_ms":0}`, "")
  expect read_whole(text) == Snapshot { ..three_trees(), felled: [] } and not text.contains("turn")
}

test "a phrase is kept if its save is from before drafts, or doesn't plainly call it one" {
  hushed = damaged(`"is_repeating":true`, `"is_repeating":false`)
  text = each(
    hushed.replace(`"is_draft":false,`, ""),
    hushed.replace(`"is_draft":false`, `"is_draft":7`),
    damaged(`"is_draft":false`, `"is_draft":true`),
  )

  var grove = Grove.open(read_whole(text) else Rescue.of(text).saved, 5)
  grove.hear(0, Gesture { hoot: :low })
  expect grove.trees[2].phrase == three_trees().trees[2].phrase and grove.has_two_phrases()
}

test "a damaged phrase costs just that phrase" {
  index = each(0..3)
  var saved = three_trees()
  (saved.trees[index].phrase, saved.trees[index].is_repeating) = (none, false)
  text = damaged("\"length_ms\":{480 * (index + 1)}", `"length_ms":0`)
  expect read_whole(text) is none and Rescue.of(text) == Rescue { saved, lost_phrases: 1 }
}

test "a phrase from before there were starts is whole, and starts at the top" {
  expect read_whole(damaged(`,"start_ms":0,"revision":0`, "")) == three_trees()
}

test "a start that can't be read is the top, unless another copy has it" {
  placed = damaged(`"start_ms":0,"revision":0`, `"start_ms":70,"revision":1`)
  junk = each(`"soon"`, "null", "0.5", "[]", "9223372036854775807", "-9223372036854775808")
  text = placed.replace(`"start_ms":70`, "\"start_ms\":{junk}")
  expect read_whole(text) is none and Rescue.of(text) == Rescue { saved: three_trees() }

  (first, second) = each((placed, text), (text, placed))
  var grove = Grove.open(Rescue.of(first).saved, 5)
  grove.take_in(Rescue.of(second).saved)
  expect grove.trees.all(one => one.phrase?.start_ms == 70)
}

test "a damaged trunk or seed costs just that tree, and the same one is in front" {
  text = each(
    damaged(`"gone":3`, `"gone":13`),
    damaged(`"gone":3`, `"gone":0`),
    damaged(`"seed":102`, `"seed":-1`),
    damaged(`"seed":102`, `"seed":101`),
    damaged(`"seed":102`, `"seed":9007199254740991`),
  )

  var saved = Snapshot { ..three_trees(), front: 1 }
  _ = saved.trees.remove(1)
  expect read_whole(text) is none and Rescue.of(text) == Rescue { saved, lost_trees: 1 }
}

test "other damage costs no tree" {
  text = each(
    damaged(`[100,104]`, `[100,102]`),
    damaged(`[100,104]`, `7`),
    damaged(`"front":2`, `"front":"2"`),
    damaged(`"phrase"`, `"phrasf"`),
    damaged(`"next_seed":105`, `"next_seed":9007199254740991`),
    damaged(`"rest_presses":0`, `"rest_presses":9223372036854775807`),
    damaged(`"phrase_changes":0`, `"phrase_changes":9223372036854775807`),
    damaged(`"repeat_changes":0`, `"repeat_changes":9223372036854775807`),
    damaged(`"choices":0`, `"choices":9223372036854775807`),
    damaged(`"date_ms":0`, `"date_ms":9223372036854775807`),
    damaged(`"date_ms":0`, `"date_ms":"0"`),
  )

  expect read_whole(text) is none and seeds_of(Rescue.of(text)) == [101, 102, 103]
}

test "termites whose switch is damaged are rested" {
  found = Rescue.of(damaged(`"is_resting":false`, `"is_resting":0`))
  expect found.saved.trees.map(one => one.is_resting) == [true, true, true]
}

test "a save from before stopping notes is whole, and no tree has one" {
  expect read_whole(before_stopping_notes()) == three_trees()
  expect Rescue.of(before_stopping_notes()) == Rescue { saved: three_trees() }
}

const on_e2 = `"stop":{"note":"e2","revision":7}`

fn with_stop(part: Str) -> Text { damaged(`"stop":{"revision":0}`, part) }

test "termites whose stopping note is damaged are rested, and another copy brings the note back" {
  junk = each(`{"note":"g9","revision":7}`, `{"note":3,"revision":7}`, "null", "[]", `"e2"`)
  text = with_stop("\"stop\":{junk}")
  expect read_whole(text) is none
  expect Rescue.of(text).saved.trees.map(one => (one.is_resting, one.stop))
    == List.filled(3, (true, Stop {}))

  (first, second) = each((with_stop(on_e2), text), (text, with_stop(on_e2)))
  var grove = Grove.open(Rescue.of(first).saved, 5)
  grove.take_in(Rescue.of(second).saved)
  expect grove.trees.all(one => one.stop.note == :e2)
}

test "a stopping note outlasts damage to its date, and a cut that its trunk outlasts" {
  text = with_stop(on_e2.replace("7", each(`"soon"`, "-1", "9223372036854775807")))
  expect read_whole(text) is none
  expect Rescue.of(text).saved.trees.map(one => (one.is_resting, one.stop))
    == List.filled(3, (false, Stop { note: :e2 }))

  whole = with_stop(on_e2)
  for size in 0..whole.size by 23 {
    expect Rescue.of(whole.first_bytes(size)).saved.trees.all(one => one.stop.note == :e2)
  }
}

test "a save with an eighth tree is damaged, and that one is crowded out" {
  trees = List.filled_by(8, seed => TreeSnapshot { seed, trunk: Trunk.grow(seed) })
  text = json.encode(Snapshot { trees })
  expect read_whole(text) is none
  expect Grove.open(Rescue.of(text).saved, 5).crowded_out().keys() == [7]
}

test "a save that's cut short keeps each trunk before the cut, and no lost tree is begun again" {
  text = json.encode(three_trees())
  for size in 0..text.size by 23 {
    part = text.first_bytes(size)
    found = Rescue.of(part)
    whole =
      three_trees().trees.filter(one => part.contains(json.encode(one.trunk).replace("}]}", "")))
    expect read_whole(part) is none
    expect found.saved.trees.map(one => one.trunk) == whole.map(one => one.trunk)
    expect whole.is_empty() or found.saved.next_seed >= 105
  }
}

test "a save that's broken in the middle keeps the trees before the break" {
  text = damaged(`"seed":103`, each(`"seed"x103`, `"seed":1 3`, `"seed":103}`))
  expect read_whole(text) is none and seeds_of(Rescue.of(text)) == [101, 102]
}

test "whatever takes the place of one value, the grove opens, plays and saves" (
  place: u16,
  junk: json.Sample,
) {
  parts = json.encode(three_trees()).split(':').list().map(part => Text(part))
  at = 1 + Int(place) % (parts.size - 1)
  text = "{parts[..at].join(":")}:{junk.tree().json()},\"was\":{parts[at..].join(":")}"
  var grove = Grove.open(read_whole(text) else Rescue.of(text).saved, 5)
  expect grove.trees.size >= 2 or at == 1
  grove.set_paused(false, 0, date_ms: 0)
  _ = grove.sound(grove.breaths(0, Gesture {}), 0.01)
  grove.leave(0, date_ms: 0)
  grove.toggle_rest(grove.trees[0].seed)
  expect read_whole(json.encode(grove.snapshot())) == grove.snapshot()
}
