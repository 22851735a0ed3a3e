// All that's saved about a trainee. Her level isn't stored, since it follows from her roll.
import json { Json }
import ./dealing { deal, deal_after, deal_exam }
import ./exam { Exam, exam_size }
import ./grades { Level, top_level }
import ./record { Record }
import ./roll { Roll, meets_the_bar }
import ./sample { is_true_to_grade }
import ./second_looks { is_second_look }
import ./standing { Result, Standing }
import ./verdict { Answer, Outcome, judge }

pub type Trainee {
  pub readonly roll: Roll,
  pub readonly record: Record,
  pub readonly standing: Standing = :untested,
  pub readonly results: List<Result> = [],  // The oldest is first.
}
  // Whatever she does, her level only changes by a step up, for finishing the roll that she's on.
  claim every method {
    @level() == old @level()
      or (@level() == old @level() + 1
        and not old @roll.is_finished()
        and @roll.samples == old @roll.samples
        and meets_the_bar(@roll))
  }
  // So rejecting every sample never raises it, in this roll or in any that follows.
  claim every method {
    if has_only_rejected(self) { @level() == old @level() }
  }
  // No answer is taken back while its roll lasts, and nothing comes off her record.
  claim every method {
    old @roll.is_finished()
      or (@roll.samples == old @roll.samples and @roll.answers.starts_with(old @roll.answers))
  }
  claim every method {
    every outcome: Outcome { @record.times(outcome) >= old @record.times(outcome) }
  }
  // An exam keeps its samples until it ends, and it only ends by going on her list with the score
  // that it had. Her list changes in no other way.
  claim every method {
    match (old @standing, @standing) {
      (:sitting(before), :sitting(after)) => after.level == before.level
        and after.samples() == before.samples()
        and @results == old @results
      (:sitting(exam), after) => after == :awaiting_roll(exam)
        and @results.size == old @results.size + 1
        and @results.starts_with(old @results)
        and @results[old @results.size].level == exam.level
        and @results[old @results.size].score == exam.score()
      else => @results == old @results
    }
  }
  // Her roll waits for an exam, which changes neither her level nor her record.
  claim every method {
    if old @standing.is_sitting() or @standing.is_sitting() {
      identical(@roll, old @roll) and identical(@record, old @record)
    }
  }
  // Between two exams, a roll is dealt that brings the first one's causes back, and then she clears
  // a roll. She keeps that one try until she uses it.
  claim every method {
    match old @standing {
      :untested | :has_try(_) => @standing == old @standing or @standing.is_sitting()
      :sitting(_) => not @standing.may_start()
      :awaiting_roll(exam) => (@standing == :awaiting_roll(exam)
          and @roll.samples == old @roll.samples)
        or (@standing == :earning_try(exam)
          and old @roll.is_finished()
          and is_dealt_for(@roll, exam))
      :earning_try(exam) =>
        @standing == :earning_try(exam) or (@standing == :has_try(exam) and meets_the_bar(@roll))
    }
  }

pub Trainee is Json

pub fn Trainee.new(seed: Int) -> Trainee {
  claim result.level() == 1 and result.roll.answers.is_empty()
  claim every sample in result.roll.samples { sample.grade == 1 and is_true_to_grade(sample) }
  claim every outcome: Outcome { result.record.times(outcome) == 0 }

  Trainee { roll: deal(1, [], 2, seed), record: Record() }
}

pub fn Trainee.level(self) -> Level { @roll.level_reached() }

pub fn Trainee.answer(edit self, answer: Answer) {
  spec is_taken = not old @roll.is_finished() and not old @standing.is_sitting()
  claim old @level() <= @level() <= old @level() + 1
  claim if not is_taken { identical(self, old self) }
  claim if is_taken and old @level() < top_level {
    (@level() > old @level()) == meets_the_bar(@roll)
  }

  // The roll takes her answer, and its outcome is the only one that's counted.
  claim @roll.level == old @roll.level and @roll.samples == old @roll.samples
  claim if is_taken {
    outcome = judge(@roll.samples[old @roll.answers.size], answer)
    @roll.answers == old @roll.answers + [answer] and every counted: Outcome {
      @record.times(counted)
        == old @record.times(counted) + (if counted == outcome { 1 } else { 0 })
    }
  }

  // She's charged a false alarm just for rejecting good cloth, and a miss just for passing bad.
  claim if is_taken {
    is_flawless = @roll.samples[old @roll.answers.size].fault is none
    alarms = if is_flawless and answer is :reject(_) { 1 } else { 0 }
    misses = if not is_flawless and answer is :pass { 1 } else { 0 }
    @record.false_alarms() == old @record.false_alarms() + alarms
      and @record.misses() == old @record.misses() + misses
  }

  claim if is_taken and old @standing is :earning_try(_) {
    @standing.may_start() == meets_the_bar(@roll)
  }

  if @standing.is_sitting() { return }
  outcome = @roll.answer(answer) else return
  @record.add(outcome)
  if @standing is :earning_try(exam) and @roll.is_cleared() { @standing = :has_try(exam) }
}

// She can't leave a roll that's going badly for a fresh one.
pub fn Trainee.start_next_roll(edit self, seed: Int) {
  claim @level() == old @level() and identical(@record, old @record)
  claim if old @roll.is_finished() and not old @standing.is_sitting() {
    @roll == deal_after(old @roll, seed, from_exam: old @standing.causes_due())
  } else {
    identical(self, old self)
  }

  if @standing.is_sitting() or not @roll.is_finished() { return }
  @roll = deal_after(@roll, seed, from_exam: @standing.causes_due())
  if @standing is :awaiting_roll(exam) { @standing = :earning_try(exam) }
}

pub fn Trainee.start_exam(edit self, seed: Int) {
  claim identical(self, Trainee { ..old self, standing: @standing })
  claim if old @standing.may_start() {
    @standing == :sitting(deal_exam(@level(), seed))
  } else {
    identical(self, old self)
  }

  if @standing.may_start() { @standing = :sitting(deal_exam(@level(), seed)) }
}

pub fn Trainee.answer_exam(edit self, at: Size, answer: Answer) {
  require at < exam_size
  claim identical(self, Trainee { ..old self, standing: @standing })
  claim if not old @standing.is_sitting() { identical(self, old self) }

  if edit @standing is :sitting(exam) { exam.answer(at, answer) }
}

pub fn Trainee.hand_in(edit self, now: Moment) {
  claim identical(@roll, old @roll) and identical(@record, old @record)
  claim not @standing.is_sitting()
  claim if not old @standing.is_sitting() { identical(self, old self) }

  :sitting(exam) = @standing else return
  @results.push(Result { handed_in: now, level: exam.level, score: exam.score() })
  @standing = :awaiting_roll(exam)
}

// She can't get out of an exam by starting over.
pub fn after_starting_over(trainee: Trainee, seed: Int) -> Trainee {
  claim if trainee.standing.is_sitting() {
    identical(result, trainee)
  } else {
    result.level() == 1 and result.standing == :untested and result.results.is_empty()
  }

  if trainee.standing.is_sitting() { trainee } else { Trainee(seed) }
}

spec fn is_dealt_for(roll: Roll, exam: Exam) -> Bool {
  roll.answers.is_empty() and every cause in exam.causes_brought_back() {
    any sample in roll.samples { is_second_look(roll, sample) and sample.cause() == cause }
  }
}

spec fn has_only_rejected(trainee: Trainee) -> Bool {
  every answer in trainee.roll.answers { answer is :reject(_) }
}
