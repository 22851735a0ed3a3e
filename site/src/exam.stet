// The blind test that signs her off. The code calls it an exam, since `test` is a word of Stet's.
import json { Json }
import ./grades { Level }
import ./loom { Cause }
import ./sample { Sample }
import ./verdict {
  Answer, Outcome, count_unmistakable, is_explained, is_unmistakable, is_unmistakable_as, judge,
}

pub const exam_size = 20
pub const least_of_each_cause = 4
pub const least_flawless = 5

pub const false_alarms_allowed = 1
pub const misses_allowed = 1
pub const exam_slips_allowed = 2

pub data Question { sample: Sample, answer: Answer? = none }

pub type Exam { pub readonly level: Level, pub readonly questions: List<Question> }
  claim is_searching(@questions.map(question => question.sample))

pub data Score { unanswered: Size, false_alarms: Size, misses: Size, misreadings: Size }

pub Exam is Json
pub Score is Json

// A reason why she isn't signed off.
pub type Shortfall = unanswered | false_alarms | misses | slips

// There are enough samples of each kind that the mistakes she's allowed can't cover for one.
pub fn is_searching(samples: [Sample]) -> Bool {
  samples.size == exam_size
    and samples.count(sample => sample.fault is none) >= least_flawless
    and Cause.all.all(cause => count_unmistakable(samples, cause) >= least_of_each_cause)
}

pub fn Exam.new(level: Level, samples: List<Sample>) -> Exam {
  proved require is_searching(samples)

  Exam { level, questions: samples.map(sample => Question { sample }) }
}

pub fn Exam.samples(self) -> List<Sample> { @questions.map(question => question.sample) }

// Gives an answer, or changes one.
pub fn Exam.answer(edit self, at: Size, answer: Answer) {
  require at < exam_size
  claim @level == old @level and @samples() == old @samples()
  claim every place, question in old @questions {
    @questions[place].answer == if place == at { some(answer) } else { question.answer }
  }

  @questions[at].answer = answer
}

// The first unanswered sample from this place on, or else the first of those before it.
pub fn Exam.next_unanswered(self, from: Size) -> Size? {
  require from <= exam_size
  claim (result is none) == every question in @questions { question.answer is not none }
  claim if result is some(at) { at < exam_size and @questions[at].answer is none }

  if @questions[from..].find_where(question => question.answer is none) is some(ahead) {
    return from + ahead
  }

  @questions.find_where(question => question.answer is none)
}

pub fn Exam.unanswered(self) -> Size { @questions.count(question => question.answer is none) }

// An unanswered sample has no outcome, so it's neither a slip nor a false alarm.
pub fn Question.outcome(self) -> Outcome? { judge(@sample, try @answer) }

pub fn Exam.outcomes(self) -> List<Outcome?> { @questions.map(question => question.outcome()) }

pub fn Exam.causes_brought_back(self) -> List<Cause> {
  claim every cause: Cause {
    result.has(cause) == any question in @questions {
      outcome = question.outcome()
      (outcome is some(:wrong_cause(planted, named)) and (cause == planted or cause == named))
        or outcome == :missed(cause)
        or outcome == :wrong_thread(cause)
    }
  }

  outcomes = @outcomes()
  Cause.all.filter(cause => outcomes.any(outcome => outcome is some(it) and it.brings_back(cause)))
}

pub fn Exam.score(self) -> Score {
  claim result.unanswered == @questions.count(question => question.answer is none)
  claim result.false_alarms == @questions.count(is_wrongly_rejected)
  claim result.misses == @questions.count(is_wrongly_passed)
  claim result.misreadings == @questions.count(is_misread)

  outcomes = @outcomes()
  Score {
    unanswered: @unanswered(),
    false_alarms: outcomes.count(outcome => outcome is some(:false_alarm(_))),
    misses: outcomes.count(outcome => outcome is some(:missed(_))),
    misreadings: outcomes.count(outcome => outcome is some(:wrong_thread(_) | :wrong_cause(_, _))),
  }
}

spec fn is_wrongly_rejected(question: Question) -> Bool {
  question.sample.fault is none and question.answer is some(:reject(_))
}

spec fn is_wrongly_passed(question: Question) -> Bool {
  question.sample.fault is not none and question.answer is some(:pass)
}

spec fn is_misread(question: Question) -> Bool {
  question.sample.fault is not none
    and question.answer is some(:reject(diagnosis))
    and not is_explained(question.sample, diagnosis)
}

pub fn Score.slips(self) -> Int { @misses + @misreadings }

pub fn Score.shortfalls(self) -> List<Shortfall> {
  Shortfall.all.filter(shortfall => match shortfall {
    :unanswered => @unanswered > 0
    :false_alarms => @false_alarms > false_alarms_allowed
    :misses => @misses > misses_allowed
    :slips => @slips() > exam_slips_allowed
  })
}

pub fn Score.signs_off(self) -> Bool {
  claim result
    == (@unanswered == 0 and @false_alarms <= 1 and @misses <= 1 and @misses + @misreadings <= 2)

  @shortfalls().is_empty()
}

spec fn is_rightly_passed(question: Question) -> Bool {
  question.sample.fault is none and question.answer is some(:pass)
}

// Whether she rightly named this cause, on cloth that no other could have woven.
spec fn is_read_as(question: Question, cause: Cause) -> Bool {
  question.answer is some(:reject(diagnosis))
    and diagnosis.cause == cause
    and is_explained(question.sample, diagnosis)
    and question.sample.cause() == cause
    and is_unmistakable(question.sample)
}

pub proof fn a_sign_off_is_earned(exam: Exam, cause: Cause) {
  require exam.score().signs_off()
  claim exam.questions.count(is_rightly_passed) >= 4
  claim exam.questions.count(question => is_read_as(question, cause)) >= 2

  prove count_unmistakable(exam.samples(), cause) >= least_of_each_cause

  each_answer_is_right_or_counted(exam.questions, cause)
}

proof fn each_answer_is_right_or_counted(questions: [Question], cause: Cause) {
  require every question in questions { question.answer is not none }

  spec samples = questions.map(question => question.sample)
  claim samples.count(sample => sample.fault is none)
    == questions.count(is_rightly_passed) + questions.count(is_wrongly_rejected)
  claim count_unmistakable(samples, cause)
    <= questions.count(question => is_read_as(question, cause))
      + questions.count(is_wrongly_passed)
      + questions.count(is_misread)

  first = questions.first() else return
  prove if is_unmistakable_as(first.sample, cause) {
    is_read_as(first, cause) or is_wrongly_passed(first) or is_misread(first)
  }

  each_answer_is_right_or_counted(questions[1..], cause)
}
