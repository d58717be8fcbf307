// What has become of the front trunk's voice.
import ./session

pub view Readout() {
  live voice = session.front.voice
  live percent = session.front.trunk.percent_eaten()

  <section class="readout" aria-label="This trunk's voice">
    <h2>{@voice.character()}</h2>
    <div class="gauge" aria-hidden="true"><div style.width="{@percent}%"></div></div>
    <p>
      <span class="pitch">"{@voice.note()} · {@voice.drone_hz().to_fixed(0)} Hz"</span>
      <span class="eaten">
        "{session.front.trunk.tiles_eaten().with_noun("tile", "tiles")} eaten · {@percent}%"
      </span>
    </p>
  </section>
}
