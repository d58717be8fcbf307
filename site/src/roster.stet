// The list of the grove's trees, each with its switches.
import icons { Icon }
import widgets/dialog
import ./arranger { Arranger }
import ./commands
import ./input
import ./rules/grove { most_trees }
import ./rules/tree { Tree }
import ./session
import ./strip { Strip }

pub view Roster() {
  <section class="roster" aria-label="The grove">
    <header>
      <h2>"The grove " <small>"{session.grove.trees.size} of {most_trees}"</small></h2>
      <commands.PauseButton/>
    </header>
    <ul tabindex="-1">
      for member in session.grove.trees key member.seed { <Row member={member}/> }
    </ul>
    if session.grove.trees.size == 1 {
      <p>
        "Termites eat wherever your breath makes the air ring, and the voice follows the hollow. "
        "Eaten wood never returns, so rest them when you love the sound. Each trunk that you leave "
        "repeating joins the grove."
      </p>
    }
  </section>
}

action ask_to_fell(seed: Int, name: Text) {
  skip if running

  input.let_go_of_all()
  detail = "Its hollow and its phrase will be gone for good."
  if await dialog.confirm("Fell {name}?", detail: detail, accept: "Fell it", is_destructive: true) {
    session.fell(seed)
  }
}

view Row(member: Tree) {
  live name = member.name()
  live is_front = member.seed == session.front.seed
  live kept = member.kept_phrase()

  <li aria-current={@is_front}>
    <button class="plain name" aria-label="Play {@name}" on.click={session.take_up(member.seed)}>
      <span>{@name}</span>
      <small>"{member.voice.note()} · {member.trunk.percent_eaten()}%"</small>
    </button>
    if @kept is some(kept) {
      <Arranger seed={member.seed} name={@name} kept={kept}/>
    }
    <button
      class="plain toggle"
      aria-label="Repeat {@name}"
      data-tip="Repeat its phrase"
      aria-pressed={member.is_repeating}
      disabled={member.phrase is none}
      on.click={session.toggle_repeat(member.seed)}
    >
      <Icon name={icons.repeat}/>
    </button>
    <button
      class="plain toggle"
      aria-label="Rest {@name}"
      data-tip="Rest its termites"
      aria-pressed={member.is_resting}
      on.click={session.toggle_rest(member.seed)}
    >
      <Icon name={icons.moon}/>
    </button>
    <button
      class="plain toggle"
      aria-label="Fell {@name}"
      data-tip="Fell it, to make room"
      disabled={@is_front}
      on.click={ask_to_fell(member.seed, @name)}
    >
      <Icon name={icons.axe}/>
    </button>
    <div class="below">
      if member.progress() is some((progress, goal)) {
        <b class="stop stop-{progress.name}">"{progress.name} {goal.label}"</b>
      }
      if @kept is some(kept) {
        <Strip kept={kept} is_going={member.is_repeating and not session.grove.is_paused}/>
      }
    </div>
  </li>
}
