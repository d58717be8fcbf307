// The front trunk's overtones, along the foot of the stage, and the mouth that moves over them.
import ./rules/air { mode_count }
import ./session

pub view Ladder() {
  live mouth = session.player.mouth

  <ol class="ladder" aria-label="Overtones">
    for overtone, mode in session.front.voice.modes key overtone {
      <li aria-current={overtone == @mouth.nearest_overtone()}>
        <i style.opacity={@mouth.lean(overtone).round_to(2)}></i>
        <b>
          if overtone == 0 { "Drone" } else { <span class="long">"Overtone "</span> "{overtone}" }
        </b>
        <small>"{mode.hz.to_fixed(0)}" <span class="long">" Hz"</span></small>
      </li>
    }
  </ol>
}

// A pair of lips, which spread as the tongue comes forward and part as the jaw opens.
pub view Lips() {
  live across = (F64(session.player.mouth.tongue) + 50.0) / F64(mode_count)
  live jaw = F64(session.player.mouth.jaw)

  <div
    class="lips"
    style.left="{@across}%"
    style.top="{100.0 - @jaw}%"
    style.width="{22.0 + @across * 0.26}px"
    style.height="{15.0 + @jaw * 0.24}px"
  ></div>
}
