// A roll is a run of samples. How she reads a whole roll decides her level, and which causes
// return.
import json { Json }
import ./grades { Level, top_level }
import ./sample { Sample }
import ./verdict { Answer, Outcome, judge }

// She can miss or misread this many faults in a roll and still move up. No false alarm is allowed.
pub const roll_slips_allowed = 1

pub type Roll {
  pub readonly level: Level,
  pub readonly samples: List<Sample>,
  pub readonly answers: List<Answer> = [],
}
  claim @answers.size <= @samples.size
  claim is_mixed(@samples)

pub Roll is Json

// A roll has both kinds of sample, so that neither rejecting nor passing them all can clear it.
pub fn is_mixed(samples: [Sample]) -> Bool {
  samples.any(sample => sample.fault is none)
    and samples.count(sample => sample.fault is not none) > roll_slips_allowed
}

pub fn Roll.new(level: Level, samples: List<Sample>) -> Roll {
  proved require is_mixed(samples)

  Roll { level, samples }
}

pub fn Roll.is_finished(self) -> Bool { @answers.size == @samples.size }

// Answers the next sample. There's no outcome if none is left.
pub fn Roll.answer(edit self, answer: Answer) -> Outcome? {
  claim @level == old @level and @samples == old @samples
  claim if old @is_finished() {
    result is none and @answers == old @answers
  } else {
    result == judge(@samples[old @answers.size], answer) and @answers == old @answers + [answer]
  }

  sample = try @samples.get(@answers.size)
  @answers.push(answer)
  judge(sample, answer)
}

pub fn Roll.outcomes(self) -> List<Outcome> {
  claim result.size == @answers.size
  claim every at, answer in @answers { result[at] == judge(@samples[at], answer) }

  List.filled_by(@answers.size, at => judge(@samples[at], @answers[at]))
}

pub fn Roll.false_alarms(self) -> Int { @outcomes().count(outcome => outcome is :false_alarm(_)) }

// The faults that she passed, or put on the wrong thread, or put down to the wrong cause.
pub fn Roll.slips(self) -> Int {
  @outcomes().count(outcome => outcome is :missed(_) | :wrong_thread(_) | :wrong_cause(_, _))
}

// The bar for moving up, in terms of what she did: she passed every flawless sample, and no two
// samples went wrong.
pub spec fn meets_the_bar(roll: Roll) -> Bool {
  roll.answers.size == roll.samples.size
    and (every at, sample in roll.samples { sample.fault is not none or roll.answers[at] is :pass })
    and roll.outcomes().count(outcome => not outcome.is_right()) <= 1
}

pub fn Roll.is_cleared(self) -> Bool {
  claim result == meets_the_bar(self)

  @is_finished() and @false_alarms() == 0 and @slips() <= roll_slips_allowed
}

// Her level now, which is the roll's own until she has cleared it.
pub fn Roll.level_reached(self) -> Level {
  claim result == if @is_cleared() and @level < top_level { @level + 1 } else { @level }

  if @is_cleared() { min(@level + 1, top_level) } else { @level }
}

pub proof fn rejecting_everything_never_raises_her_level(roll: Roll) {
  require every answer in roll.answers { answer is :reject(_) }
  claim roll.level_reached() == roll.level
}

pub proof fn passing_everything_never_raises_her_level(roll: Roll) {
  require every answer in roll.answers { answer is :pass }
  claim roll.level_reached() == roll.level
}

pub proof fn a_perfect_roll_raises_her_level(roll: Roll) {
  require roll.is_finished() and roll.level < top_level
  require every at, answer in roll.answers { judge(roll.samples[at], answer).is_right() }
  claim roll.level_reached() == roll.level + 1
}
