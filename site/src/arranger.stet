// The buttons that arrange one tree's kept phrase.
import icons { Icon }
import ./rules/phrase { Phrase, Step }
import ./session

table label(step: Step) -> Str {
  :beat_earlier => "A beat earlier"
  :fine_earlier => "A fine step earlier"
  :fine_later   => "A fine step later"
  :beat_later   => "A beat later"
  :shorter      => "Shorter"
  :longer       => "Longer"
}

view StepIcon(step: Step) {
  match step {
    :beat_earlier => <Icon name={icons.chevrons_left}/>
    :fine_earlier => <Icon name={icons.chevron_left}/>
    :fine_later => <Icon name={icons.chevron_right}/>
    :beat_later => <Icon name={icons.chevrons_right}/>
    :shorter => <Icon name={icons.minus}/>
    :longer => <Icon name={icons.plus}/>
  }
}

pub view Arranger(seed: Int, name: Str, kept: Phrase) {
  <div class="arranger" role="group" aria-label="Arrange {name}">
    for step in Step.all {
      <button
        class="plain toggle"
        aria-label="{label(step)}, {name}"
        data-tip={label(step)}
        // A button that was really disabled would lose the focus as it reached its limit.
        aria-disabled={not kept.allows(step)}
        on.click={session.arrange(seed, step)}
      >
        <StepIcon step={step}/>
      </button>
    }
  </div>
}
