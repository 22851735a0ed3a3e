// Which causes come back after a roll, and in how fine a cloth.
import ./grades { Grade, finest_grade }
import ./loom { Cause }
import ./roll { Roll }
import ./sample { Sample }
import ./verdict { Outcome }

// A second look is a sample in finer cloth than her level's.
pub fn is_second_look(roll: Roll, sample: Sample) -> Bool { sample.grade > roll.level }

// The cause of every slip comes back, and so does a wrong one that she named. Each keeps coming
// back until she catches it in finer cloth.
pub spec fn is_due(roll: Roll, cause: Cause) -> Bool {
  any at, sample in roll.samples {
    outcome = roll.outcomes().get(at)
    (outcome is some(:wrong_cause(planted, named)) and (cause == planted or cause == named))
      or outcome == :missed(cause)
      or outcome == :wrong_thread(cause)
      or (sample.grade > roll.level and sample.cause() == cause and outcome != :caught(cause))
  }
}

// `from_exam` has the causes that an exam brought back while this roll waited.
pub fn causes_due(roll: Roll, from_exam: [Cause] = []) -> List<Cause> {
  claim every cause: Cause {
    result.has(cause) == (is_due(roll, cause) or from_exam.has(cause))
  }

  outcomes = roll.outcomes()
  Cause.all.filter(cause => {
    from_exam.has(cause)
      or outcomes.any(outcome => outcome.brings_back(cause))
      or is_still_owed(roll, outcomes, cause)
  })
}

fn is_still_owed(roll: Roll, outcomes: [Outcome], cause: Cause) -> Bool {
  for at, sample in roll.samples {
    is_caught = outcomes.get(at) is some(:caught(_))
    if is_second_look(roll, sample) and sample.cause() == cause and not is_caught { return true }
  }

  false
}

// The next roll's second looks are a step finer than her level, and than any cloth that confused
// her in this roll. They share one grade, so that a grade doesn't say which cause it's for.
pub fn second_look_grade(roll: Roll) -> Grade {
  claim result > roll.level_reached()
  claim every at, outcome in roll.outcomes() {
    if outcome is :wrong_cause(_, _) { result > roll.samples[at].grade or result == finest_grade }
  }

  // They're never finer than that, so the cloth eases once she stops mixing causes up.
  claim result == roll.level_reached() + 1 or any at, outcome in roll.outcomes() {
    outcome is :wrong_cause(_, _) and result <= roll.samples[at].grade + 1
  }

  var finest_seen: Grade = roll.level_reached()
  for at, outcome in roll.outcomes() {
    if outcome is :wrong_cause(_, _) { finest_seen = max(finest_seen, roll.samples[at].grade) }
  }

  min(finest_seen + 1, finest_grade)
}
