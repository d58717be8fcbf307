// What the page knows about the trees and the player.
import ./rules/gesture { Gesture }
import ./rules/grove { Grove }
import ./rules/hands { Hands }
import ./rules/note { Note }
import ./rules/phrase { Step }
import ./rules/snapshot { Snapshot }
import ./rules/tree { Bite }

pub var grove = Grove(Random.below(1_000_000_000))
pub var player = Hands()

// The strips and the termites go by the moment that was reaching the speakers at the last frame.
var frame_ms = 0
var delay_ms = 0

pub live front = @grove.trees[@grove.front]

// The count as of the last frame, which is at the top if it has begun since.
pub live count_ms = max(@grove.count_at(@frame_ms), 0)

// The page's clock.
pub fn now_ms() -> Int { Clock.monotonic_micros() / 1000 }

pub fn breath() -> Gesture { @player.gesture_at(now_ms()) }

pub fn breaths() -> List<Gesture> { @grove.breaths(@frame_ms, breath()) }

pub fn move_hands(change: fn(edit Hands)) {
  change(edit @player)
  @grove.hear(now_ms(), breath())
}

// Lets time pass, and returns the tiles that fell from each tree. Time that's spent waiting for the
// sound is lost to the termites.
pub fn advance(seconds: F64, is_waiting: Bool) -> List<List<Bite>> {
  @frame_ms = max(now_ms() - @delay_ms, @grove.top_ms)
  if is_waiting { return @grove.trees.map(_ => []) }
  @grove.sound(breaths(), seconds)
}

// A key that's still down mustn't carry over to another trunk, or play over its own phrase.
fn stop_playing() {
  @grove.end_phrase(now_ms())
  @player.let_go_of_all()
}

pub fn leave() {
  stop_playing()
  @grove.leave(now_ms(), date_ms: Clock.now().ms())
}

pub fn take_up(seed: Int) {
  stop_playing()
  @grove.take_up(seed)
}

pub fn toggle_repeat(seed: Int) {
  if seed == @front.seed { stop_playing() }
  @grove.toggle_repeat(seed, now_ms(), date_ms: Clock.now().ms())
}

pub fn arrange(seed: Int, step: Step) { @grove.arrange(seed, step, Clock.now().ms()) }

pub fn choose_note(note: Note?) { @grove.choose_note(@front.seed, note, Clock.now().ms()) }

pub fn toggle_rest(seed: Int) { @grove.toggle_rest(seed) }

pub fn toggle_pause() {
  @grove.set_paused(not @grove.is_paused, now_ms(), date_ms: Clock.now().ms())
}

pub fn count_from_now() { @grove.count_from(now_ms()) }

pub fn set_delay(ms: Int) { @delay_ms = ms }

pub fn fell(seed: Int) { @grove.fell(seed) }

fn meet_save(change: fn(edit Grove)) {
  played = @front.seed
  change(edit @grove)
  if @front.seed != played { stop_playing() }
}

pub fn take_in(saved: Snapshot) { meet_save(here => here.take_in(saved)) }

pub fn reopen(saved: Snapshot) { meet_save(here => here.reopen(saved)) }

pub fn top_up(spare: Snapshot) { meet_save(here => here.top_up(spare)) }
