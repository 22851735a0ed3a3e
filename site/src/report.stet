// The end of a roll: whether she moves up, how each sample went, and what comes back.
import icons { Icon }
import ./chalk { Thread }
import ./cloth { Towel }
import ./dealing { causes_due }
import ./grades { top_level }
import ./record { Record }
import ./roll { Roll, slips_allowed }
import ./tallies { Tallies }
import ./wording

pub view Report(roll: Roll, on.review: Int, on.next) {
  live outcomes = roll.outcomes()
  live due = causes_due(roll)

  <div class="report">
    <section class="summary sheet" class.cleared={roll.is_cleared()} aria-label="Summary">
      <div id="summary">
        <h3>{headline(roll)}</h3>
        <p>{reason(roll)}</p>
        if not @due.is_empty() {
          <p class="due">
            "The next roll ends with a second look at {wording.listed(@due, "and")}, in finer cloth."
          </p>
        }
      </div>
      <button class="primary" autofocus aria-describedby="summary" on.click={on.next()}>
        "Start the next roll"<Icon name={icons.arrow_right}/>
      </button>
    </section>
    <Tallies record={Record.of(@outcomes)}/>
    <ol class="samples">
      for at, outcome in @outcomes key at {
        sample = roll.samples[at]
        <li>
          <button class="plain" class.right={outcome.is_right()} on.click={on.review(at)}>
            <Towel sample={sample} fault={sample.fault} aria-label="Sample {at + 1}">
              if sample.fault is some(fault) {
                <Thread class="flaw" draft={sample.draft} fault={fault}/>
              }
            </Towel>
            <b>{sample.cause().map(cause => wording.title(cause)) else "Flawless"}</b>
            <small>{wording.headline(outcome)}</small>
          </button>
        </li>
      }
    </ol>
  </div>
}

fn headline(roll: Roll) -> Text {
  if not roll.is_cleared() { return "You stay at level {roll.level}" }
  if roll.level == top_level { return "You've cleared the top level" }
  "You move up to level {roll.level_reached()}"
}

fn reason(roll: Roll) -> Text {
  if roll.is_cleared() {
    if roll.level == top_level { return "Keep your eye in with another roll." }
    return "The cloth gets finer from here, and its colors closer."
  }

  alarms = roll.false_alarms().with_noun("false alarm", "false alarms")
  slips = roll.slips().with_noun("fault", "faults")
  "You raised {alarms}, and missed or misread {slips}. "
    + "To clear a roll, raise no false alarm, and miss or misread at most {slips_allowed}."
}
