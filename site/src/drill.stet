// The drill itself, which shows each sample, the verdict on it, and then the report on the roll.
import ./bench { Bench }
import ./comparison { Comparison }
import ./header { Header, Heading, SampleHeading, VerdictTags, VerdictTag }
import ./report { Report }
import ./second_looks { is_second_look }
import ./session

pub view Drill() {
  live roll = session.roll
  live outcomes = @roll.outcomes()
  live shown: Int? = match session.stage {
    :inspecting(at) | :comparing(at) => at
    :finished => none
  }

  <div class="drill">
    if session.is_save_unreadable {
      <p class="alert warning">
        "Your latest record couldn't be read, so you're going on without it."
      </p>
    } else if session.record.is_empty() {
      <p class="welcome">
        <b>"You're the new inspector at a towel mill. "</b>
        "Look over each border as it leaves the loom, and tell the fixer where it went wrong and why. "
        "Some are flawless."
      </p>
    }
    <Header stage={session.stage}>
      if @shown is some(at) {
        sample = @roll.samples[at]
        <SampleHeading
          sample={sample}
          at={at}
          count={@roll.samples.size}
          is_second_look={is_second_look(@roll, sample)}
        />
      } else {
        <Heading title="The end of the roll"/>
      }
      <VerdictTags aria-label="This roll">
        for at, sample in @roll.samples key at {
          <VerdictTag
            at={at}
            outcome={@outcomes.get(at)}
            is_shown={@shown == at}
            is_finer={is_second_look(@roll, sample)}
            on.review={session.open(at)}
          />
        }
      </VerdictTags>
    </Header>
    // A new key makes new buttons, which is how `taps` knows that she hasn't seen them. A window
    // that catches up may come to the same place in another roll, so the place isn't enough.
    match session.stage {
      :inspecting(at) => <Bench key={(at, @roll.samples[at])} sample={@roll.samples[at]}/>
      :comparing(at) => <Comparison
        key={at}
        sample={@roll.samples[at]}
        answer={@roll.answers[at]}
        next_step={if @roll.is_finished() { "See the report" } else { "Next sample" }}
        on.next={session.go_on()}
      />
      :finished => <Report
        key={@roll}
        roll={@roll}
        from_exam={session.standing.causes_due()}
        on.review={session.open(value)}
        on.next={session.go_on()}
      />
    }
  </div>
}
