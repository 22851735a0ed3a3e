// The drill itself, which shows each sample, the verdict on it, and then the report on the roll.
import icons { Icon }
import ./bench { Bench }
import ./comparison { Comparison }
import ./dealing { is_second_look }
import ./report { Report }
import ./roll { Roll }
import ./session
import ./wording

pub view Drill() {
  live roll = session.roll
  live shown: Int? = match session.stage {
    :inspecting(at) | :comparing(at) => at
    :finished => none
  }

  // On a phone the ticket is a long way down, and what follows it starts at the top.
  task return_to_top {
    restart on session.stage

    await next_draw()
    Window.scroll_into_view("drill-header")
  }

  <div class="drill">
    if session.is_save_unreadable {
      <p class="alert warning">
        "Your latest record couldn't be read, so you're going on without it."
      </p>
    } else if session.record.is_empty() {
      <p class="welcome">
        <b>"You're the new inspector at a towel mill. "</b>
        "Look over each border as it leaves the loom, and tell the fixer where it went wrong and why. "
        "Some are flawless."
      </p>
    }
    <header id="drill-header">
      <Heading roll={@roll} shown={@shown}/>
      <Progress roll={@roll} shown={@shown}/>
    </header>
    match session.stage {
      :inspecting(at) => <Bench key={at} sample={@roll.samples[at]}/>
      :comparing(at) => <Comparison
        key={at}
        sample={@roll.samples[at]}
        answer={@roll.answers[at]}
        next_step={if @roll.is_finished() { "See the report" } else { "Next sample" }}
        on.next={session.go_on()}
      />
      :finished => <Report
        roll={@roll}
        on.review={session.review(value)}
        on.next={session.go_on()}
      />
    }
  </div>
}

view Heading(roll: Roll, shown: Int?) {
  <hgroup>
    if shown is some(at) {
      sample = roll.samples[at]
      <h2>"Sample {at + 1} of {roll.samples.size}"</h2>
      if is_second_look(roll, sample) {
        <span class="badge warning">"Second look, in finer cloth"</span>
      }
      <p>"{sample.pattern.title} in {sample.dye.title}, {sample.draft.ends()} threads wide"</p>
    } else {
      <h2>"The end of the roll"</h2>
    }
  </hgroup>
}

// A tag for each sample. One that she has answered opens its verdict again.
view Progress(roll: Roll, shown: Int?) {
  live outcomes = roll.outcomes()

  <ol class="progress" aria-label="This roll">
    for at, sample in roll.samples key at {
      <li class.finer={is_second_look(roll, sample)} aria-current={if shown == at { "step" }}>
        if @outcomes.get(at) is some(outcome) {
          <button
            class="plain"
            class.right={outcome.is_right()}
            aria-label="Sample {at + 1}: {wording.headline(outcome)}"
            on.click={session.review(at)}
          >
            <Icon name={if outcome.is_right() { icons.check } else { icons.x }}/>
          </button>
        } else {
          "{at + 1}"
        }
      </li>
    }
  </ol>
}
