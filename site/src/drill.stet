// The drill itself, which shows a sample, and then the verdict on it.
import ./bench { Bench }
import ./comparison { Comparison }
import ./session

pub view Drill() {
  live roll = session.roll

  match session.stage {
    :inspecting(at) => <Bench key={at} sample={@roll.samples[at]}/>
    :comparing(at) => <Comparison
      key={at}
      sample={@roll.samples[at]}
      answer={@roll.answers[at]}
      next_step="Next sample"
      on.next={session.go_on()}
    />
    :finished => <p>"The roll is finished."</p>
  }
}
