// Her record over every roll, and the ladder of levels.
import fields
import extra/data_table
import widgets/dialog
import ./cloth { Towel }
import ./grades { Level, ends_in, top_level }
import ./loom { Cause }
import ./patterns { Pattern }
import ./record { Record }
import ./roll { roll_slips_allowed }
import ./sample { Sample }
import ./session
import ./tallies { Tallies }
import ./wording

pub view History() {
  live record = session.record

  <div class="history">
    <h2>"Your level"</h2>
    <p>
      "You move up by clearing a roll: raise no false alarm, and miss or misread at most "
      "{roll_slips_allowed.with_noun("fault", "faults")}. Every roll has flawless samples, so rejecting them all never works."
    </p>
    <Ladder reached={session.level}/>
    <h2>"All that you've inspected"</h2>
    if @record.is_empty() {
      <p class="sheet">"There's nothing here yet. Inspect a sample, and your record will begin."</p>
    } else {
      <Tallies record={@record}/>
      <div class="sheet"><CauseTable record={@record}/></div>
    }
    if not @record.is_empty() or not session.results.is_empty() {
      <footer>
        <p>"Your record is kept in this browser only."</p>
        <button on.click={ask_to_start_over()}>"Start over"</button>
      </footer>
    }
  </div>
}

action ask_to_start_over() {
  skip if running

  is_sure = await dialog.confirm(
    "Start over?",
    detail: "This erases your record and your sign-off tests, and puts you back at level 1.",
    accept: "Erase my record",
    is_destructive: true,
  )
  if is_sure { session.start_over() }
}

// An exam that's started in another window locks this screen, and its question goes with it.
task withdraw_question {
  run while session.is_sitting

  ask_to_start_over.stop()
}

view Ladder(reached: Level) {
  <ol class="ladder">
    for level in 1..=top_level {
      swatch = Sample.flawless(:diamond, :indigo, level, Pattern.diamond.border(level))
      <li aria-current={if level == reached { "step" }}>
        <Towel sample={swatch} fault={none} aria-label="The cloth at level {level}">""</Towel>
        <b>
          "Level {level}" if level == reached { <span class="badge primary">"You"</span> }
        </b>
        <small>"{ends_in(level)} threads wide"</small>
      </li>
    }
  </ol>
}

data Row {
  cause: Text,
  caught: Int,
  wrong_thread: Int,
  mistaken_for: Text,
  misses: Int,
  false_alarms: Int,
}

Row is fields.Fields

fn row_for(record: Record, cause: Cause) -> Row {
  mix_ups = Cause.all.filter_map(named => {
    times = record.times(:wrong_cause(cause, named))
    if times > 0 { "{wording.title(named)} ×{times}" } else { none }
  })

  Row {
    cause: wording.title(cause),
    caught: record.times(:caught(cause)),
    wrong_thread: record.times(:wrong_thread(cause)),
    mistaken_for: if mix_ups.is_empty() { "Nothing" } else { mix_ups.join(", ") },
    misses: record.times(:missed(cause)),
    false_alarms: record.times(:false_alarm(cause)),
  }
}

view CauseTable(record: Record) {
  live columns = [
    data_table.column("cause", "Cause"),
    data_table.column("mistaken_for", "Mistaken for", sortable: false),
    data_table.column("caught", "Well read", numeric: true),
    data_table.column("wrong_thread", "Wrong thread", numeric: true),
    data_table.column("misses", "Misses", numeric: true),
    data_table.column("false_alarms", "False alarms", numeric: true),
  ]
  live rows = Cause.all.map(cause => row_for(record, cause))
  live table = data_table.table(@rows, row => row.cause, @columns)

  <data_table.Table table={@table} label="Your record for each cause"/>
}
