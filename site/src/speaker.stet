// Starts the choir on the browser's audio thread, and keeps it told of the trees and the player.
import browser
import sound
import ./audio/choir { Choir, News, Part }
import ./picture/layout { Stage }
import ./session

// This is a port so that a test can choose the delay.
pub port Output {
  // How long a sound takes to reach the speakers, once it's been made.
  delay_seconds(context: AudioContext) -> F64
}

pub data BrowserOutput {}

pub BrowserOutput is Output {
  fn delay_seconds(self, context: AudioContext) -> F64 {
    context.base_latency
      + (if context.supports("outputLatency") { context.output_latency } else { 0.0 })
  }
}

pub var is_unavailable = false

// A phone holds the sound back until the first finger has lifted, and may refuse it during a call.
var awaits_sound = false

// It has been refused, or has waited for longer than the sound takes to start.
pub var is_held_back = false

var audio: AudioContext? = none

live parts = List.filled_by(session.grove.trees.size, index => Part {
  seed: session.grove.trees[index].seed,
  voice: session.grove.trees[index].voice,
  source: session.grove.source(index),
  pan: pan_of(index, session.grove.front),
})

// Besides the parts, a change in any of these sends the choir news.
live prompts = (session.player, resume.running, @ticks)
var ticks = 0

// Each tree is heard from where it would stand on a square stage.
fn pan_of(index: Int, front: Int) -> F64 {
  square = Stage { width: 1000.0, height: 1000.0 }
  square.place(index, front).x / square.width * 2.0 - 1.0
}

// A browser allows sound only in answer to a key or a press, so each of those calls this.
pub fn wake() {
  if not window.supports("AudioContext") {
    @is_unavailable = true
    return
  }

  context = @audio else AudioContext()
  @audio = context
  if context.state != :running { resume(context) }
}

// Whether the page is waiting to be allowed its sound. A browser that can never make it isn't.
pub fn check_waiting() -> Bool {
  is_silent = if @audio is some(context) {
    context.state != :running
  } else {
    session.grove.is_sounding()
  }

  @awaits_sound = is_silent and not @is_unavailable
  if not @awaits_sound { @is_held_back = false }
  @awaits_sound
}

action resume(context: AudioContext) {
  restart if running

  await context.resume() catch _ { @is_held_back = true }
}

task notice_delay {
  run while @awaits_sound

  await sleep(600ms)
  @is_held_back = true
}

task perform {
  run while @audio is not none

  context = @audio else return
  sample_rate = context.sample_rate
  var (node, singers) = await sound.keep(
    context,
    () => Choir(sample_rate),
    Choir.fill,
    channels: 2,
  ) else {
    @is_unavailable = true
    return
  }

  node.connect(context.destination)

  // The sound can take a while to start, and the top of the count mustn't go by unheard. So a new
  // count's phrases wait until the choir is running with none of an old one, and then it begins
  // again.
  var told = List<Part>(), heard_top_ms: Int? = none
  loop {
    session.set_delay((Output.delay_seconds(context) * 1000.0).round().to_int() else 0)
    is_running = context.state == :running
    is_ready =
      is_running and not told.is_empty() and told.all(part => part.source is not :repeating(_))
    if is_ready and session.grove.top_ms != heard_top_ms {
      session.count_from_now()
      heard_top_ms = session.grove.top_ms
    }

    is_waiting = not is_running or session.grove.top_ms != heard_top_ms
    sung = if is_waiting { @parts.map(without_phrase) } else { @parts }
    news = News.between(told, sung, session.breath(), session.grove.count_at(session.now_ms()))
    told = sung
    (known, prompted) = copy (@parts, @prompts)
    await singers.run((edit them) => them.hear(news))
    if not (is_waiting and is_running) { await until @parts != known or @prompts != prompted }
  }
}

fn without_phrase(part: Part) -> Part {
  if part.source is :repeating(_) { Part { ..part, source: :nobody } } else { part }
}

// The audio thread's clock drifts and stalls, so it's told the count even if nothing has changed.
task tick {
  run while session.grove.is_sounding()

  loop {
    await sleep(100ms)
    @ticks += 1
  }
}
