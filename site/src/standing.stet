// Where she stands with the exams, and what's kept of each one that she has handed in.
import json { Json }
import ./exam { Exam, Score }
import ./grades { Level }
import ./loom { Cause }

// After each exam, she goes through the last three of these in turn. A roll has to be dealt, and
// she has to clear that one or a later one. Each holds her latest exam.
pub type Standing =
  | untested
  | sitting(Exam)
  | awaiting_roll(Exam)
  | earning_try(Exam)
  | has_try(Exam)

pub data Result { handed_in: Moment, level: Level, score: Score }

pub Standing is Json
pub Result is Json

pub fn Standing.is_sitting(self) -> Bool { self is :sitting(_) }
pub fn Standing.may_start(self) -> Bool { self is :untested | :has_try(_) }

// Her latest exam, once she may be told how it went.
pub fn Standing.handed_in(self) -> Exam? {
  match self {
    :untested | :sitting(_) => none
    :awaiting_roll(exam) | :earning_try(exam) | :has_try(exam) => exam
  }
}

// The causes that her latest exam has yet to bring back.
pub fn Standing.causes_due(self) -> List<Cause> {
  if self is :awaiting_roll(exam) { exam.causes_brought_back() } else { [] }
}

pub fn highest_sign_off(results: [Result]) -> Level? {
  claim every passed in results {
    if passed.score.signs_off() { result is some(level) and level >= passed.level }
  }

  claim if result is some(level) {
    any passed in results { passed.score.signs_off() and passed.level == level }
  }

  results.filter(listed => listed.score.signs_off()).map(passed => passed.level).max()
}
