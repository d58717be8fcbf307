// A picture of one round of a kept phrase.
import ./rules/gesture { beat_ms }
import ./rules/marks
import ./rules/phrase { Phrase }
import ./session

fn percent(ms: Int, length_ms: Int) -> F64 { (100.0 * F64(ms) / F64(length_ms)).round_to(3) }

pub view Strip(kept: Phrase, is_going: Bool) {
  live sounds = marks.of(kept)
  live kinds = Set.of(@sounds.map(mark => "{mark.sound.name.replace("_", " ")}s")).keys().join(", ")

  <div class="strip" class.going={is_going}>
    <div
      class="round"
      role="img"
      aria-label="A phrase of {if @kinds.is_empty() { "silence" } else { @kinds }}"
    >
      for _beat in 0..kept.beats() {
        <span style.width="{percent(beat_ms, kept.length_ms)}%"></span>
      }
      for i, mark in @sounds key i {
        <i
          class="mark-{mark.sound.name}"
          style.left="{percent(mark.from_ms, kept.length_ms)}%"
          style.width="{percent(mark.to_ms - mark.from_ms, kept.length_ms)}%"
        ></i>
      }
      if is_going { <Marker length_ms={kept.length_ms}/> }
    </div>
    <small>{kept.beats().with_noun("beat", "beats")}</small>
  </div>
}

view Marker(length_ms: Int) {
  <b class="marker" style.translate="{percent(session.count_ms % length_ms, length_ms)}%"></b>
}
