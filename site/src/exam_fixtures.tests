// Answers to an exam that are right but for some chosen mistakes.
import ./exam { Exam }
import ./fixtures { another_thread, reject, right_answer }
import ./loom { Cause }
import ./sample { Sample }
import ./trainee { Trainee }
import ./verdict { Answer }

pub type Blunder = blank | false_alarm | miss | wrong_thread | wrong_cause

fn answer_with(blunder: Blunder, sample: Sample) -> Answer? {
  match blunder {
    :blank => none
    :miss => Answer.pass
    :false_alarm | :wrong_thread => another_thread(sample)
    :wrong_cause =>
      reject(if sample.cause() == Cause.missed_pick { :misdraw } else { :missed_pick }, 0, 0)
  }
}

// Each blunder is made on the first sample that it suits, and that has no other.
pub fn answers_with(exam: Exam, blunders: [Blunder]) -> List<Answer?> {
  var left = blunders.map(blunder => blunder), answers = List<Answer?>()
  for sample in exam.samples() {
    match left.find_where(blunder => (blunder == :false_alarm) == (sample.fault is none)) {
      some(at) => answers.push(answer_with(left.remove(at), sample))
      none => answers.push(right_answer(sample))
    }
  }

  expect left.is_empty()
  answers
}

// The exam that she's sitting.
pub fn current_exam(trainee: Trainee) -> Exam {
  :sitting(exam) = trainee.standing else panic("she isn't sitting an exam")
  exam
}

// She starts an exam, makes just these blunders, and hands it in.
pub fn sit(edit trainee: Trainee, blunders: [Blunder] = [], seed: Int = 0) {
  trainee.start_exam(seed)
  for at, answer in answers_with(current_exam(trainee), blunders) {
    trainee.answer_exam(at, answer else continue)
  }

  trainee.hand_in(Clock.now())
}
