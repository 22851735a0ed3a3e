// The end of a roll or of an exam: whether she got through, how each sample went, and what comes
// back.
import icons { Icon }
import ./chalk { Thread }
import ./cloth { Towel }
import ./exam {
  Exam, Score, Shortfall, exam_size, exam_slips_allowed, false_alarms_allowed, misses_allowed,
}
import ./grades { top_level }
import ./loom { Cause }
import ./record { Record }
import ./roll { Roll, roll_slips_allowed }
import ./sample { Sample }
import ./second_looks { causes_due }
import ./tallies { Tallies }
import ./verdict { Outcome }
import ./wording

pub view Report(roll: Roll, from_exam: [Cause], on.review: Int, on.next) {
  live outcomes = roll.outcomes().map(outcome => some(outcome))
  live due = causes_due(roll, from_exam: from_exam)

  <div class="report">
    <section class="summary sheet" class.cleared={roll.is_cleared()} aria-label="Summary">
      <div id="summary">
        <h3>{headline(roll)}</h3>
        <p>{reason(roll)}</p>
        if not @due.is_empty() {
          <p class="due">
            "The next roll ends with a second look at {wording.listed(@due, "and")}, in finer cloth."
          </p>
        }
      </div>
      <button class="primary" autofocus aria-describedby="summary" on.click={on.next()}>
        "Start the next roll"<Icon name={icons.arrow_right}/>
      </button>
    </section>
    <Breakdown samples={roll.samples} outcomes={@outcomes} on.review={on.review(value)}/>
  </div>
}

// `is_still_due` says that the roll which brings its causes back has yet to be dealt.
pub view ExamReport(taken: Exam, is_still_due: Bool, on.review: Int) {
  live score = taken.score()
  live causes = wording.listed(taken.causes_brought_back(), "and")

  <div class="report long">
    <section
      class="summary sheet"
      class.cleared={@score.signs_off()}
      aria-label="Your latest result"
    >
      <div id="summary">
        <h3>
          if @score.signs_off() { "Signed off at level {taken.level}" } else { "Not signed off" }
        </h3>
        for shortfall in @score.shortfalls() {
          <p class="shortfall">{shortfall_in_words(shortfall, @score)}</p>
        }
        if not @causes.is_empty() {
          <p class="due">
            if is_still_due {
              "The next roll that's dealt ends with a second look at {@causes}, in finer cloth."
            } else {
              "This test brought back {@causes} for a second look."
            }
          </p>
        }
      </div>
    </section>
    <Breakdown samples={taken.samples()} outcomes={taken.outcomes()} on.review={on.review(value)}/>
  </div>
}

// The totals of the samples that she answered, and then every sample.
view Breakdown(samples: [Sample], outcomes: [Outcome?], on.review: Int) {
  <Tallies record={Record.of(outcomes.filter_map(outcome => outcome))}/>
  <ol class="samples">
    for at, outcome in outcomes key at {
      sample = samples[at]
      <li>
        <button
          class="plain"
          class.right={outcome?.is_right() == true}
          disabled={outcome is none}
          on.click={on.review(at)}
        >
          <Towel sample={sample} fault={sample.fault} aria-label="Sample {at + 1}">
            if sample.fault is some(fault) {
              <Thread class="flaw" draft={sample.draft} fault={fault}/>
            }
          </Towel>
          // The cloth's label already says this to a screen reader.
          <span class="number" aria-hidden="true">"Sample {at + 1}"</span>
          <b>{sample.cause().map(cause => wording.title(cause)) else "Flawless"}</b>
          <small>{outcome.map(judged => wording.headline(judged)) else "Unanswered"}</small>
        </button>
      </li>
    }
  </ol>
}

fn shortfall_in_words(shortfall: Shortfall, score: Score) -> Text {
  match shortfall {
    :unanswered => "You left {score.unanswered.with_noun("sample", "samples")} unanswered, and all {exam_size} need an answer."
    :false_alarms =>
      "You raised {score.false_alarms} false alarms, and the limit is {false_alarms_allowed}."
    :misses => "You missed {score.misses} faults, and the limit is {misses_allowed}."
    :slips =>
      "You missed or misread {score.slips()} faults in all, and the limit is {exam_slips_allowed}."
  }
}

fn headline(roll: Roll) -> Text {
  if not roll.is_cleared() { return "You stay at level {roll.level}" }
  if roll.level == top_level { return "You've cleared the top level" }
  "You move up to level {roll.level_reached()}"
}

fn reason(roll: Roll) -> Text {
  if roll.is_cleared() {
    if roll.level == top_level { return "Keep your eye in with another roll." }
    return "The cloth gets finer from here, and its colors closer."
  }

  alarms = roll.false_alarms().with_noun("false alarm", "false alarms")
  slips = roll.slips().with_noun("fault", "faults")
  "You raised {alarms}, and missed or misread {slips}. "
    + "To clear a roll, raise no false alarm, and miss or misread at most {roll_slips_allowed}."
}
