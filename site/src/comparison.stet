// The verdict on an answer, with that answer woven beside the sample.
import icons { Icon }
import extra/zoomable { Zoom }
import ./chalk { Rings, Thread }
import ./cloth { Towel }
import ./frame { Frame }
import ./grades { finest_grade }
import ./loom { Crossing, Fault }
import ./pictures
import ./sample { Sample }
import ./verdict { Answer, Outcome, judge, possible_causes }
import ./wording

// An exam's verdicts outlast the roll that brings their causes back, and then promise nothing.
pub view Comparison(
  sample: Sample,
  answer: Answer,
  next_step: Str,
  on.next,
  is_still_due: Bool = true,
) {
  var shows_chalk = true
  var zoom = Zoom()

  live outcome = judge(sample, answer)
  live woven: Fault? = if answer is :reject(diagnosis) {
    pictures.woven(diagnosis, sample)
  } else {
    none
  }

  live differences = sample.draft.differences(sample.fault, @woven)

  <div class="comparison" class.bare={not @shows_chalk} style.--zoom={@zoom.scale}>
    <section class="verdict sheet" class.right={@outcome.is_right()} aria-label="Verdict">
      <span class="stamp">
        <Icon name={if @outcome.is_right() { icons.check } else { icons.x }}/>
      </span>
      <div id="verdict">
        <h3>{wording.headline(@outcome)}</h3>
        <Lesson sample={sample} outcome={@outcome} is_still_due={is_still_due}/>
      </div>
      <button class="primary" autofocus aria-describedby="verdict" on.click={on.next()}>
        {next_step}<Icon name={icons.arrow_right}/>
      </button>
    </section>
    <figure>
      <Frame label="Zoom in on the sample" zoom={edit @zoom}>
        <Towel sample={sample} fault={sample.fault} id="actual" aria-label="The sample">
          if sample.fault is some(fault) {
            <Thread class="flaw" draft={sample.draft} fault={fault}/>
          }
          <Rings crossings={@differences}/>
        </Towel>
      </Frame>
      <figcaption>
        <b>"The sample"</b><span>{wording.what_happened(sample.draft, sample.fault)}</span>
      </figcaption>
    </figure>
    <figure>
      <Frame label="Zoom in on your answer" zoom={edit @zoom}>
        <Towel
          sample={sample}
          fault={@woven}
          is_on_loom={true}
          id="woven"
          aria-label="Your answer, woven"
        >
          if @woven is some(fault) { <Thread draft={sample.draft} fault={fault}/> }
          <Rings crossings={@differences}/>
        </Towel>
      </Frame>
      <figcaption>
        <b>"Your answer, woven"</b>
        <span>
          if answer is :reject(diagnosis) {
            "“{wording.message(diagnosis)}”"
          } else {
            "“It's flawless.”"
          }
        </span>
      </figcaption>
    </figure>
    <footer>
      <p class="difference">{difference_in_words(@differences.size)}</p>
      <label>
        <input type="checkbox" role="switch" checked={edit @shows_chalk}/>"Show the marks"
      </label>
    </footer>
  </div>
}

fn difference_in_words(crossings: Int) -> Text {
  if crossings == 0 { return "The two cloths are the same at every crossing." }
  "The two cloths differ at {crossings.with_noun("ringed crossing", "ringed crossings")}."
}

view Lesson(sample: Sample, outcome: Outcome, is_still_due: Bool) {
  live causes = possible_causes(sample)

  // A misdrawn end that looks broken has the signs of a break, which is the first in the list.
  live sign = @causes.first().map(cause => wording.sign(cause)) else ""

  <p>
    match outcome {
      :passed => "This cloth is flawless, and the loom keeps running."
      :false_alarm(_) => "This cloth is flawless. The fixer would have stopped a good loom."
      :caught(_) => "Your diagnosis weaves this very cloth. The fixer knows just where to go."
      :wrong_thread(_) => "The fixer would have gone to a thread that's fine. {@sign}"
      :wrong_cause(planted, _) => "It was {wording.listed([planted], "")}. {@sign}"
      :missed(planted) => "It had {wording.listed([planted], "")}. {@sign}"
    }
    if is_still_due and promise(sample, outcome) is some(words) { " {words}" }
  </p>
  if @causes.size > 1 {
    <p class="look-alike">{wording.look_alikes(@causes)}</p>
  }
}

fn promise(sample: Sample, outcome: Outcome) -> Text? {
  match outcome {
    :missed(planted) | :wrong_thread(planted) => wording.comes_back(planted)
    :wrong_cause(_, named) => {
      cloth = if sample.grade < finest_grade { "finer cloth" } else { "cloth as fine as this" }
      "You'll see this and {wording.listed([named], "")} again in the next roll, in {cloth}."
    }
    :passed | :false_alarm(_) | :caught(_) => none
  }
}
