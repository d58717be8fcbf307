// What has become of the front trunk's voice, and the note where it's to stop.
import ./rules/note { Note }
import ./session

pub view Readout() {
  live voice = session.front.voice
  live percent = session.front.trunk.percent_eaten()

  <section class="readout" aria-label="This trunk's voice">
    <h2>{@voice.character()}</h2>
    <div class="gauge" aria-hidden="true"><div style.width="{@percent}%"></div></div>
    <p>
      <span class="pitch">"{@voice.note()} · {@voice.drone_hz().to_fixed(0)} Hz"</span>
      <span class="eaten">
        "{session.front.trunk.tiles_eaten().with_noun("tile", "tiles")} eaten · {@percent}%"
      </span>
    </p>
    <div class="notes" role="group" aria-label="Stopping note">
      <small aria-hidden="true">"Stop on"</small>
      <NoteButton note={none}/>
      for note in Note.all { <NoteButton note={note}/> }
    </div>
  </section>
}

// These are plain buttons, since a select would take Space, the arrows and the letters from the
// playing.
view NoteButton(note: Note?) {
  <button
    class="plain toggle"
    aria-pressed={note == session.front.stop.note}
    on.click={session.choose_note(note)}
  >
    {note?.label else "None"}
  </button>
}
