// The Sign-off tab: the exam that she's sitting, or else how her exams have gone.
import ./exam { exam_size, false_alarms_allowed, misses_allowed, slips_allowed }
import ./header { Header, Heading }
import ./session
import ./sitting { Sitting }
import ./standing { Standing, highest_sign_off }

pub view SignOff() {
  match (session.standing, session.exam_stage) {
    (:sitting(exam), :inspecting(at)) => <Sitting exam={exam} at={at}/>
    else => <Overview/>
  }
}

view Overview() {
  live highest = highest_sign_off(session.results)

  <div class="sign-off">
    <Header stage={session.exam_stage}>
      <Heading title={@highest.map(level => "You're signed off at level {level}") else "You aren't signed off yet"}/>
    </Header>
    <NextExam/>
  </div>
}

view NextExam() {
  <section class="next sheet" aria-label="Your next test">
    <div>
      <p id="try"><b>{availability(session.standing)}</b></p>
      <p>
        "A test has {exam_size} samples at your level. It tells you nothing until you hand it in, "
        "and the other tabs are locked until then. To be signed off, answer them all, with at most "
        "{false_alarms_allowed.with_noun("false alarm", "false alarms")}, "
        "at most {misses_allowed.with_noun("miss", "misses")}, "
        "and at most {slips_allowed} faults missed or misread in all."
      </p>
    </div>
    <button class="primary" disabled={not session.standing.may_start()} aria-describedby="try" on.click={session.start_exam()}>
      "Start a test"
    </button>
  </section>
}

table availability(standing: Standing) -> Str {
  :untested => "You can start your first test at any time."
  :sitting(_) => "You're taking a test."
  :awaiting_roll(_) => "To start another test, clear a roll that's dealt after your last one. The roll that's waiting doesn't count."
  :earning_try(_) => "To start another test, clear a roll."
  :has_try(_) => "You've cleared a roll, so you can start another test."
}
