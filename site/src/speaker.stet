// Starts the choir on the browser's audio thread, and keeps it told of the trees and the player.
import browser
import sound
import worker { Kept }
import ./audio/choir { Choir, News, Part }
import ./picture/layout { Stage }
import ./session

// This is a port so that a test can choose the delay.
pub port Output {
  // How long a sound takes to reach the speakers, once it's been made.
  delay_seconds(context: AudioContext) -> F64
}

pub data BrowserOutput {}

pub BrowserOutput is Output {
  fn delay_seconds(self, context: AudioContext) -> F64 {
    context.base_latency
      + (if context.supports("outputLatency") { context.output_latency } else { 0.0 })
  }
}

// A phone holds the sound back until the first finger has lifted, and may refuse it during a call.
// It's `awaited` for as long as it might just be starting, and `held_back` from then on.
pub type State = unhindered | awaited | held_back | unavailable

type Finding = waiting | not_waiting | overdue | refused | impossible

table state_after(was: State, finding: Finding) -> State {
  :unavailable | _                    => :unavailable
  _            | :impossible          => :unavailable
  _            | :not_waiting         => :unhindered
  _            | :overdue or :refused => :held_back
  :held_back   | :waiting             => :held_back
  _            | :waiting             => :awaited
}

pub var state = State.unhindered

fn record(finding: Finding) { @state = state_after(@state, finding) }

var audio: AudioContext? = none

live parts = List.filled_by(session.grove.trees.size, index => Part {
  seed: session.grove.trees[index].seed,
  voice: session.grove.trees[index].voice,
  source: session.grove.source(index),
  pan: pan_of(index, session.grove.front),
})

// Besides the parts, a change in any of these sends the choir news.
live prompts = (session.player, resume.running, @ticks)
var ticks = 0

// Each tree is heard from where it would stand on a square stage.
fn pan_of(index: Int, front: Int) -> F64 {
  square = Stage { width: 1000.0, height: 1000.0 }
  square.place(index, front).x / square.width * 2.0 - 1.0
}

// A browser allows sound only in answer to a key or a press, so each of those calls this.
pub fn wake() {
  if not window.supports("AudioContext") { return record(:impossible) }
  context = @audio else AudioContext()
  @audio = context
  if context.state != :running { resume(context) }
}

// Whether the page is waiting to be allowed its sound. A browser that can never make it isn't.
pub fn is_waiting() -> Bool {
  is_silent = if @audio is some(context) {
    context.state != :running
  } else {
    session.grove.is_sounding()
  }

  is_silent and @state != :unavailable
}

// Each frame passes on what `is_waiting` told it.
pub fn record_frame(was_waiting: Bool) {
  record(if was_waiting { :waiting } else { :not_waiting })
}

action resume(context: AudioContext) {
  restart if running

  await context.resume() catch _ { record(:refused) }
}

task notice_delay {
  run while @state == :awaited

  await sleep(600ms)
  record(:overdue)
}

// What the choir was last told, and the top of the last count that it has heard from the beginning.
data Told { parts: List<Part> = [], top_ms: Int? = none }

task perform {
  run while @audio is not none

  context = @audio else return
  var singers = await start_choir(context) else return record(:impossible)
  var told = Told {}
  loop {
    measure_delay(context)
    is_running = context.state == :running
    may_repeat = is_running and join_count(edit told)
    news = tell(edit told, if may_repeat { @parts } else { @parts.map(without_phrase) })
    (known, prompted) = copy (@parts, @prompts)
    await singers.run((edit them) => them.hear(news))

    // A choir that's running, and has just been cleared of its phrases, can join the count at once.
    if may_repeat or not is_running { await until @parts != known or @prompts != prompted }
  }
}

fn start_choir(context: AudioContext) -> Kept<Choir>? {
  sample_rate = context.sample_rate
  (node, singers) = try await sound.keep(context, () => Choir(sample_rate), Choir.fill, channels: 2)
  node.connect(context.destination)
  singers
}

fn measure_delay(context: AudioContext) {
  session.set_delay((Output.delay_seconds(context) * 1000.0).round().to_int() else 0)
}

// The sound can take a while to start, and the top of the count mustn't go by unheard. So a new
// count's phrases wait until the choir is running with none of an old one, and then it begins
// again. Returns whether the choir has joined the grove's count.
fn join_count(edit told: Told) -> Bool {
  if told.top_ms == session.grove.top_ms { return true }
  if told.parts.is_empty() or told.parts.any(part => part.source is :repeating(_)) { return false }
  session.count_from_now()
  told.top_ms = session.grove.top_ms
  true
}

// Returns the news that brings the choir up to date with these parts.
fn tell(edit told: Told, take sung: List<Part>) -> News {
  count_ms = session.grove.count_at(session.now_ms())
  news = News.between(told.parts, sung, session.breath(), count_ms)
  told.parts = sung
  news
}

fn without_phrase(part: Part) -> Part {
  if part.source is :repeating(_) { Part { ..part, source: :nobody } } else { part }
}

// The audio thread's clock drifts and stalls, so it's told the count even if nothing has changed.
task tick {
  run while session.grove.is_sounding()

  loop {
    await sleep(100ms)
    @ticks += 1
  }
}
