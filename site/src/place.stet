// Where she is in a run of samples, which is her roll or her exam. None of this is saved.
import ./loom { Cause, Crossing }
import ./roll { Roll }
import ./standing { Standing }
import ./verdict { Answer, Diagnosis }

// `opened` is a sample that she has gone to. Without one, she's wherever the run has got to.
// `ticket` is none until she touches it.
pub data Place { opened: Int? = none, ticket: Ticket? = none }

// She's at a sample's bench, at the verdict on it, or at the roll's report or the exam's result.
pub type Stage = inspecting(at: Int) | comparing(at: Int) | finished

// She answers a roll in order, so she only opens a sample to read its verdict.
pub fn stage_in_roll(roll: Roll, opened: Int?) -> Stage {
  if opened is some(at) and at < roll.answers.size { return :comparing(at) }
  if roll.is_finished() { :finished } else { :inspecting(roll.answers.size) }
}

// She opens an exam's sample to answer it, or once she has handed in, to read its verdict.
pub fn stage_in_exam(standing: Standing, opened: Int?) -> Stage {
  if standing is :sitting(exam) {
    return :inspecting(opened else exam.next_unanswered(0) else 0)
  }

  match (standing.handed_in(), opened) {
    (some(exam), some(at)) if exam.questions[at].answer is not none => :comparing(at)
    else => :finished
  }
}

// What she has filled in for the loom fixer so far.
pub data Ticket { mark: Crossing? = none, cause: Cause? = none }

pub fn ticket_for(answer: Answer?) -> Ticket {
  some(:reject(given)) = answer else return Ticket {}
  Ticket { mark: given.mark, cause: given.cause }
}

pub fn Ticket.diagnosis(self) -> Diagnosis? { Diagnosis { cause: try @cause, mark: try @mark } }
