// What the page knows about the trees and the player.
import ./rules/gesture { Gesture }
import ./rules/hands { Hands }
import ./rules/tree { Bite, Tree }

pub var front = Tree.grow(new_seed())
pub var player = Hands()

fn new_seed() -> Int { Random.below(1_000_000_000) }

// The grove's clock.
pub fn now_ms() -> Int { Clock.monotonic_micros() / 1000 }

pub fn breath() -> Gesture { @player.gesture_at(now_ms()) }

pub fn move_hands(change: fn(edit Hands)) { change(edit @player) }

// Lets time pass, and returns the tiles that fell.
pub fn advance(seconds: F64) -> List<Bite> { @front.sound(breath(), seconds) }

pub fn toggle_rest() { @front.is_resting = not @front.is_resting }
