// Draws sessions, and compares each trunk's phrase with a plain model of the rules for keeping one.
import ./gesture { Gesture, Mouth }
import ./grove { Grove }
import ./snapshot { Snapshot }

type Deed = play | leave | repeat | take_up | pause | reload | old_save

// The number picks a tree, or one of all the saves that have been made so far.
type Steps = [(Deed, u8); 20]

// Each step plays with the tongue in a place of its own, so a number stands for a phrase.
data Music { kept: Int? = none, played: Int? = none, is_on: Bool = false }
data Model { trees: List<Music> = [Music {}], front: Int = 0 }

fn Music.drop_new_playing(edit self) {
  if @kept is not none { @played = none }
}

fn Model.bring_to_front(edit self, row: Int) {
  if row != @front { @trees[@front].drop_new_playing() }
  @front = row
}

fn Model.act(edit self, deed: Deed, row: Int, step: Int) {
  match deed {
    :play => @trees[@front] = Music { kept: @trees[@front].kept, played: step }
    :leave => {
      last = @trees[@front].played else @trees[@front].kept else return
      @trees[@front] = Music { kept: last, is_on: true }
      if @trees.size < 7 {
        @trees.push(Music {})
        @bring_to_front(@trees.size - 1)
      }
    }
    :repeat => {
      kept = @trees[row].kept else @trees[row].played else return
      @trees[row] = Music { kept, is_on: not @trees[row].is_on }
    }
    :take_up => @bring_to_front(row)
    :reload => @trees[@front].drop_new_playing()
    :pause | :old_save => {}
  }
}

fn play(edit here: Grove, step: Int) {
  here.hear(step * 10_000, Gesture { mouth: Mouth { tongue: step }, is_droning: true })
  here.hear(step * 10_000 + 900, Gesture {})
}

fn phrase_in(here: Grove, row: Int) -> Int? {
  here.trees[row].phrase.map(phrase => Int(phrase.gesture_at(0).mouth.tongue))
}

data Session { here: Grove = Grove(100), model: Model = Model {}, saves: List<Snapshot> = [] }

fn Session.act(edit self, deed: Deed, number: Int) {
  @saves.push(@here.snapshot())
  (row, step) = (number % @model.trees.size, @saves.size)
  seed = @here.trees[row].seed
  @model.act(deed, row, step)
  if deed is :leave | :take_up | :repeat { @here.end_phrase(step * 10_000) }
  match deed {
    :play => play(edit @here, step)
    :leave => @here.leave(step * 10_000, date_ms: 0)
    :repeat => @here.toggle_repeat(seed, step * 10_000, date_ms: 0)
    :take_up => @here.take_up(seed)
    :pause => @here.set_paused(not @here.is_paused, step * 10_000, date_ms: 0)
    :reload => @here = Grove.open(@here.snapshot(), 5)
    :old_save => @here.take_in(@saves[number % step])
  }
}

test "each trunk has the phrase and the switch that the model gives it" (steps: Steps) {
  set_time_limit(120s)
  var session = Session {}
  for (deed, number) in steps {
    session.act(deed, number)
    for row, music in session.model.trees {
      expect phrase_in(session.here, row) == (music.kept else music.played)
      expect session.here.trees[row].is_repeating == music.is_on
    }

    front = session.model.trees[session.model.front]
    expect session.here.has_two_phrases() == (front.kept is not none and front.played is not none)
  }
}

test "however far behind another tab is, and however long it plays, no kept phrase changes" (
  steps: Steps,
  opened: u8,
  heard: u8,
) {
  set_time_limit(120s)
  var session = Session {}
  for (deed, number) in steps { session.act(deed, number) }
  var there = Grove.open(session.saves[Int(opened) % steps.size], 5)
  for step in 100..140 { play(edit there, step) }
  there.take_in(session.saves[Int(heard) % steps.size])

  sent = session.here.snapshot()
  session.here.take_in(there.snapshot())
  there.take_in(sent)
  for row, music in session.model.trees {
    if music.kept is none { continue }
    expect phrase_in(session.here, row) == music.kept and phrase_in(there, row) == music.kept
  }
}

test "a press of the repeat switch in another tab drops the new playing here" {
  var session = Session {}
  for deed in [Deed.play, :repeat, :play] { session.act(deed, 0) }
  var there = Grove.open(session.here.snapshot(), 5)
  there.toggle_repeat(100, 40_000, date_ms: 0)
  session.here.take_in(there.snapshot())
  session.here.leave(50_000, date_ms: 0)
  expect phrase_in(session.here, 0) == 1
}
