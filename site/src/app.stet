import widgets/dialog
import widgets/toasts
import widgets/tooltips
import ./commands
import ./input
import ./keeping
import ./pads
import ./presses
import ./readout
import ./roster
import ./rules/grove { Grove }
import ./spare { BrowserFile, SpareFile }
import ./speaker { BrowserOutput, Output }
import ./stage
import ./strip

with SpareFile = BrowserFile {}, Output = BrowserOutput {}

// No handler fells a tree without asking first.
claim before Grove.fell(_, _) { dialog.confirm returned true }

// The termites eat only in the stage's frames, where a claim holds them to the sound.
claim never uses Grove.sound except [stage.animate]

view Page() {
  <main
    class="dark"
    on.mount={presses.listen()}
    on.keydown={
      speaker.wake()
      input.key_down(event)
      commands.key_down(event)
    }
    on.keyup={input.key_up(event)}
    on.pointerdown={speaker.wake()}
    on.pointerup={
      speaker.wake()
      input.let_go(:pointer(event.id))
    }
    on.pointercancel={input.let_go(:pointer(event.id))}
  >
    <stage.Clearing/>
    <div class="panel">
      <h1>"The Hollowing Tree"</h1>
      <strip.Beat/>
      <pads.Pads/>
      <commands.TrunkCommands/>
      <p class="how">
        "The pointer or the arrow keys shape your mouth: across to lean on an overtone, up to open wide. "
        "Shift makes the steps finer."
      </p>
      <readout.Readout/>
      <roster.Roster/>
      <footer>
        "Inspired by the didgeridoo, an instrument of the Aboriginal peoples of northern Australia, "
        "who make it from eucalyptus that termites have hollowed. These termites are imaginary, and "
        "the piece borrows no traditional designs or songs."
      </footer>
    </div>
    <keeping.Keeper/>
    <dialog.ConfirmDialog/>
    <toasts.ToastList/>
    <tooltips.Tooltips/>
  </main>
}
