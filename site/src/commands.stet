// The things that are done by one press, each of which has a button and a key.
import icons { Icon }
import widgets/shortcuts { Command, Listener }
import ./input
import ./session

type Order = rest | leave | pause

var listener = Listener()

live rest_label = if session.front.is_resting { "Wake the termites" } else { "Rest the termites" }

live leave_label = if session.grove.is_full() {
  "Leave it repeating"
} else {
  "Leave it repeating, begin another"
}

live pause_label = if session.grove.is_paused { "Resume" } else { "Pause" }

live can_leave =
  session.front.phrase is not none and not (session.grove.is_full() and session.front.is_repeating)

live can_pause = session.grove.has_repeats()

live keys = [
  Command { id: Order.rest, label: @rest_label, keys: "r" },
  Command { id: Order.leave, label: @leave_label, keys: "n" },
  Command { id: Order.pause, label: @pause_label, keys: "p" },
]

pub fn key_down(event: KeyEvent) {
  if event.repeat { return }
  named = KeyEvent { ..event, key: input.name_of(event), shift: false }
  match @listener.press(named, @keys) else return {
    :rest => session.toggle_rest(session.front.seed)
    :leave => if @can_leave { session.leave() }
    :pause => if @can_pause { session.toggle_pause() }
  }
}

pub view TrunkCommands() {
  <div class="commands">
    <button
      class="command"
      class.on={session.front.is_resting}
      aria-keyshortcuts="R"
      on.click={session.toggle_rest(session.front.seed)}
    >
      <Icon name={icons.moon}/>
      {@rest_label}
      <kbd aria-hidden="true">"R"</kbd>
    </button>
    <button
      class="command"
      disabled={not @can_leave}
      aria-keyshortcuts="N"
      on.click={session.leave()}
    >
      <Icon name={icons.sprout}/>
      {@leave_label}
      <kbd aria-hidden="true">"N"</kbd>
    </button>
  </div>
}

pub view PauseButton() {
  <button
    class="command small"
    class.on={session.grove.is_paused and @can_pause}
    disabled={not @can_pause}
    aria-keyshortcuts="P"
    on.click={session.toggle_pause()}
  >
    {@pause_label}
    <kbd aria-hidden="true">"P"</kbd>
  </button>
}
