// What stands above a run of samples: which one she's looking at, and a tag for each.
import icons { Icon }
import ./place { Stage }
import ./sample { Sample }
import ./verdict { Outcome }
import ./wording

pub view Header(stage: Stage, children: view()) {
  // On a phone the ticket is a long way down, and what follows it starts at the top.
  task return_to_top {
    restart on stage

    await next_draw()
    Window.scroll_into_view("samples-header")
  }

  <header id="samples-header">children()</header>
}

pub view Heading(title: Str) {
  <hgroup><h2>{title}</h2></hgroup>
}

pub view SampleHeading(sample: Sample, at: Int, count: Int, is_second_look: Bool = false) {
  <hgroup>
    <h2>"Sample {at + 1} of {count}"</h2>
    if is_second_look {
      <span class="badge warning">"Second look, in finer cloth"</span>
    }
    <p>"{sample.pattern.title} in {sample.dye.title}, {sample.draft.ends()} threads wide"</p>
  </hgroup>
}

pub view VerdictTags(children: view(), ...ol) {<ol class="verdict-tags" ...>children()</ol>}

// The tag of a sample that she has answered opens its verdict.
pub view VerdictTag(at: Int, outcome: Outcome?, is_shown: Bool, on.review, is_finer: Bool = false) {
  <li class.finer={is_finer} aria-current={if is_shown { "step" }}>
    if outcome is some(judged) {
      <button
        class="plain"
        class.right={judged.is_right()}
        aria-label="Sample {at + 1}: {wording.headline(judged)}"
        on.click={on.review()}
      >
        <Icon name={if judged.is_right() { icons.check } else { icons.x }}/>
      </button>
    } else {
      "{at + 1}"
    }
  </li>
}
