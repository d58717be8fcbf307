// Gestures, steps and measures that the rules' tests share. Every time is on the page's clock.
import json
import ./gesture { Gesture, Mouth }
import ./grove { Grove }
import ./rescue
import ./tree { Tree }
import ./trunk { Trunk }

pub const silence = Gesture {}
pub const drone = Gesture { is_droning: true }
pub const hoot = Gesture { hoot: :low }
pub const high_hoot = Gesture { hoot: :high }

pub fn drone_on(overtone: Int) -> Gesture {
  Gesture { mouth: Mouth { tongue: overtone * 100, jaw: 30 }, is_droning: true }
}

// Blows through a tree by itself, in fifths of a second.
pub fn blow(edit tree: Tree, breath: Gesture, seconds: Int) {
  for _ in 0..seconds * 5 { _ = tree.sound(breath, 0.2) }
}

// Holds a gesture on the front trunk, and then lets go.
pub fn play(edit here: Grove, played: Gesture, from_ms: Int, for_ms: Int) {
  here.hear(from_ms, played)
  here.hear(from_ms + for_ms, silence)
}

pub fn reloaded(here: Grove) -> Grove {
  Grove.open(rescue.read_whole(json.encode(here.snapshot())) else panic("the save is damaged"), 5)
}

// The times, counted from `from_ms`, at which a tree begins and ends a gesture.
pub fn heard(here: Grove, row: Int, played: Gesture, from_ms: Int, for_ms: Int) -> List<Int> {
  var changes = List<Int>()
  for ms in 0..for_ms by 10 {
    is_heard = here.breaths(from_ms + ms, silence)[row] == played
    if is_heard != (changes.size % 2 == 1) { changes.push(ms) }
  }

  changes
}

// Each phrase's start, and its length in beats.
pub fn places(here: Grove) -> List<(Int, Int)> {
  here.trees.filter_map(one => one.phrase.map(kept => (kept.start_ms, kept.length_ms / 480)))
}

// A chamber is at least three times as wide as the young hollow, and has a neck before the next.
pub fn chambers(wood: Trunk) -> Int {
  var count = 0, is_inside = false
  for width in wood.widths() {
    if width >= 6 and not is_inside { count += 1 }
    is_inside = width >= 6 or (is_inside and width > 3)
  }

  count
}

// A grove of one tree, which has been droned until it stopped on E2.
pub fn stopped_on_e2() -> Grove {
  var here = Grove(100)
  here.choose_note(100, :e2, 1000)
  for _ in 0..150 { _ = here.sound([drone_on(0)], 0.2) }
  here
}
