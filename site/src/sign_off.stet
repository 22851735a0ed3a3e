// The Sign-off tab: the exam that she's sitting, or else how her exams have gone.
import fields
import locale
import extra/data_table
import widgets/dialog
import ./comparison { Comparison }
import ./exam { Exam, exam_size, false_alarms_allowed, misses_allowed, exam_slips_allowed }
import ./header { Header, Heading, SampleHeading, VerdictTags, VerdictTag }
import ./report { ExamReport }
import ./session
import ./sitting { Sitting }
import ./standing { Result, Standing, highest_sign_off }

live is_still_due = session.standing is :awaiting_roll(_)

pub view SignOff() {
  match (session.standing, session.stage) {
    (:sitting(exam), :inspecting(at)) => <Sitting exam={exam} at={at}/>
    (_, :comparing(at)) => if session.standing.handed_in() is some(exam) {
      <Review exam={exam} at={at}/>
    }
    else => <Overview/>
  }
}

view Overview() {
  live title: Text = match highest_sign_off(session.results) {
    some(level) => "Your highest sign-off is at level {level}"
    none => "You aren't signed off yet"
  }

  <div class="sign-off">
    <Header stage={session.stage}>
      <Heading title={@title}/>
    </Header>
    <NextExam/>
    if session.standing.handed_in() is some(exam) {
      <h2>"Your latest test"</h2>
      <ExamReport taken={exam} is_still_due={@is_still_due} on.review={session.open(value)}/>
      <h2>"Your tests"</h2>
      <div class="sheet"><ResultTable results={session.results}/></div>
    }
  </div>
}

view Review(exam: Exam, at: Int) {
  live question = exam.questions[at]

  <div class="sign-off">
    <Header stage={session.stage}>
      <SampleHeading sample={@question.sample} at={at} count={exam_size}/>
      <VerdictTags aria-label="This test">
        for place, outcome in exam.outcomes() key place {
          <VerdictTag
            at={place}
            outcome={outcome}
            is_shown={place == at}
            on.review={session.open(place)}
          />
        }
      </VerdictTags>
    </Header>
    if @question.answer is some(answer) {
      <Comparison
        key={at}
        sample={@question.sample}
        answer={answer}
        is_still_due={@is_still_due}
        next_step="See the result"
        on.next={session.open(none)}
      />
    }
  </div>
}

action ask_to_start() {
  skip if running

  seen = copy session.progress
  is_sure = await dialog.confirm(
    "Start a test?",
    detail: "The other tabs stay locked until you hand it in. Even a blank test goes on your list.",
    accept: "Start the test",
    decline: "Not now",
  )
  if is_sure { session.start_exam(seen) }
}

// A step in another window puts that question out of date.
task withdraw_question {
  restart on session.progress

  ask_to_start.stop()
}

view NextExam() {
  <section class="next sheet" aria-label="Your next test">
    <div>
      <p id="try"><b>{availability(session.standing)}</b></p>
      <p>
        "A test has {exam_size} samples at your level. It tells you nothing until you hand it in, "
        "and the other tabs are locked until then. To be signed off, answer them all, with at most "
        "{false_alarms_allowed.with_noun("false alarm", "false alarms")}, "
        "at most {misses_allowed.with_noun("miss", "misses")}, "
        "and at most {exam_slips_allowed} faults missed or misread in all."
      </p>
    </div>
    <button
      class="primary"
      disabled={not session.standing.may_start()}
      aria-describedby="try"
      on.click={ask_to_start()}
    >
      "Start a test"
    </button>
  </section>
}

table availability(standing: Standing) -> Str {
  :untested         => "You can start your first test at any time."
  :sitting(_)       => "You're taking a test."
  :awaiting_roll(_) => "To start another, clear a roll that's dealt after your last test. The roll that's waiting doesn't count."
  :earning_try(_)   => "To start another test, clear a roll."
  :has_try(_)       => "You've cleared a roll, so you can start another test."
}

data Row {
  number: Int,
  date: Text,
  level: Int,
  result: Text,
  misses: Int,
  misreadings: Int,
  false_alarms: Int,
}

Row is fields.Fields

fn row_for(number: Int, listed: Result) -> Row {
  Row {
    number,
    date: locale.moment_date(listed.handed_in),
    level: listed.level,
    result: if listed.score.signs_off() { "Signed off" } else { "Not signed off" },
    misses: listed.score.misses,
    misreadings: listed.score.misreadings,
    false_alarms: listed.score.false_alarms,
  }
}

view ResultTable(results: [Result]) {
  live columns = [
    data_table.column("date", "Date", sortable: false),
    data_table.column("level", "Level", sortable: false),
    data_table.column("result", "Result", sortable: false),
    data_table.column("misses", "Misses", sortable: false, numeric: true),
    data_table.column("misreadings", "Misreadings", sortable: false, numeric: true),
    data_table.column("false_alarms", "False alarms", sortable: false, numeric: true),
  ]
  live rows = List.filled_by(results.size, at => row_for(at + 1, results[at])).reversed()
  live table = data_table.table(@rows, row => "{row.number}", @columns)

  <data_table.Table table={@table} label="Your tests, newest first"/>
  if results.size > data_table.Query {}.page_size { <data_table.Footer table={@table}/> }
}
