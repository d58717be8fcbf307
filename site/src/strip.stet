// A picture of one round of a kept phrase.
import ./rules/gesture { beat_ms }
import ./rules/marks
import ./rules/phrase { Phrase }
import ./session

fn percent(ms: Int, length_ms: Int) -> F64 { (100.0 * F64(ms) / F64(length_ms)).round_to(3) }

pub view Strip(kept: Phrase, is_going: Bool) {
  live sounds = marks.of(kept)
  live kinds = Set.of(@sounds.map(mark => "{mark.sound.name.replace("_", " ")}s")).keys().join(", ")

  <div class="strip" class.going={is_going}>
    <div
      class="round"
      role="img"
      aria-label="A phrase of {if @kinds.is_empty() { "silence" } else { @kinds }}"
    >
      for _beat in 0..kept.beats() {
        <span style.width="{percent(beat_ms, kept.length_ms)}%"></span>
      }
      for i, mark in @sounds key i {
        <i
          class="mark-{mark.sound.name}"
          style.left="{percent(mark.from_ms, kept.length_ms)}%"
          style.width="{percent(mark.to_ms - mark.from_ms, kept.length_ms)}%"
        ></i>
      }
      if is_going { <Marker length_ms={kept.length_ms}/> }
    </div>
    <small>{kept.beats().with_noun("beat", "beats")}</small>
  </div>
}

view Marker(length_ms: Int) {
  <b class="marker" style.translate="{percent(session.count_ms % length_ms, length_ms)}%"></b>
}

// On a small screen the list is out of sight, so this shows the beat and its highest strip by the
// pads.
pub view Beat() {
  live highest = session.grove.trees.first_where(tree => tree.is_repeating)?.phrase

  <div class="beat" aria-hidden="true">
    <Lamp/>
    if @highest is some(kept) {
      <Strip kept={kept} is_going={session.grove.is_sounding()}/>
    } else {
      <p>"The beat begins once a trunk repeats."</p>
    }
  </div>
}

// It lights on each beat, and fades until the next.
view Lamp() {
  live left_ms = if session.grove.is_sounding() { beat_ms - session.count_ms % beat_ms } else { 0 }

  <div class="lamp"><div style.opacity="{percent(@left_ms, beat_ms)}%"></div></div>
}
