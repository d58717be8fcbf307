// A pad for each thing that can be held. They show the keys, and can be played by a finger.
import ./input
import ./rules/hands { Control }
import ./session

pub view Pads() {
  <div class="pads" role="group" aria-label="Hold to play" on.contextmenu.prevent={}>
    for control in Control.all {
      <button
        class="plain pad"
        aria-label={control.label}
        aria-keyshortcuts={control.key_cap}
        aria-pressed={session.player.is_holding(control)}
        on.pointerdown={input.press(event, control)}
        // With this handler, the pad hears the pointer lift even after it has slid off.
        on.pointermove={}
        on.keydown.enter={if not event.repeat { input.hold(:keyboard(event.code), control) }}
      >
        <kbd>{control.key_cap}</kbd>
        {control.label}
      </button>
    }
  </div>
}
