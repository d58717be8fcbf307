// Starts the choir on the browser's audio thread, and keeps it told of the trees and the player.
import browser
import sound
import ./audio/choir { Choir, News, Part }
import ./picture/layout { Stage }
import ./session

pub var is_unavailable = false

// A phone holds the sound back until the first finger has lifted, and may refuse it during a call.
pub live is_held_back = @was_refused or (resume.running and @has_waited)
var has_waited = false
var was_refused = false

var audio: AudioContext? = none

live parts = List.filled_by(session.grove.trees.size, index => Part {
  seed: session.grove.trees[index].seed,
  voice: session.grove.trees[index].voice,
  source: session.grove.source(index),
  pan: pan_of(index, session.grove.front),
})

// Each tree is heard from where it would stand on a square stage.
fn pan_of(index: Int, front: Int) -> F64 {
  square = Stage { width: 1000.0, height: 1000.0 }
  square.place(index, front).x / square.width * 2.0 - 1.0
}

// A browser allows sound only in answer to a key or a press, so each of those calls this.
pub fn wake() {
  if not window.supports("AudioContext") {
    @is_unavailable = true
    return
  }

  context = @audio else AudioContext()
  @audio = context
  @was_refused = false
  if context.state != :running { resume(context) }
}

action resume(context: AudioContext) {
  restart if running

  await context.resume() catch _ { @was_refused = true }
}

task notice_delay {
  run while resume.running

  @has_waited = false
  await sleep(600ms)
  @has_waited = true
}

task perform {
  run while @audio is not none

  context = @audio else return
  sample_rate = context.sample_rate
  var (node, singers) = await sound.keep(
    context,
    () => Choir(sample_rate),
    Choir.fill,
    channels: 2,
  ) else {
    @is_unavailable = true
    return
  }

  node.connect(context.destination)
  var told = List<Part>()
  loop {
    news = News.between(told, @parts, session.breath(), session.grove.count_at(session.now_ms()))
    told = @parts
    hands = copy session.player
    await singers.run((edit them) => them.hear(news))
    await until @parts != told or session.player != hands
  }
}
