// All that's saved about a trainee. Her level isn't stored, since it follows from her roll.
import json { Json }
import ./dealing { deal, deal_after }
import ./grades { Level }
import ./record { Record }
import ./roll { Roll }
import ./verdict { Answer, Outcome, judge }

pub type Trainee { pub readonly roll: Roll, pub readonly record: Record }

pub Trainee is Json

pub fn Trainee.new(seed: Int) -> Trainee {
  claim result.level() == 1 and result.roll.answers.is_empty()
  claim every outcome: Outcome { result.record.times(outcome) == 0 }

  Trainee { roll: deal(1, [], seed), record: Record() }
}

pub fn Trainee.level(self) -> Level { @roll.level_reached() }

pub fn Trainee.answer(edit self, answer: Answer) {
  claim old @level() <= @level() <= old @level() + 1
  claim if old @roll.is_finished() { identical(self, old self) }

  // The roll takes her answer, and its outcome is the only one that's counted.
  claim @roll.level == old @roll.level and @roll.samples == old @roll.samples
  claim if not old @roll.is_finished() {
    outcome = judge(@roll.samples[old @roll.answers.size], answer)
    @roll.answers == old @roll.answers + [answer] and every counted: Outcome {
      @record.times(counted)
        == old @record.times(counted) + (if counted == outcome { 1 } else { 0 })
    }
  }

  // She's charged a false alarm just for rejecting good cloth, and a miss just for passing bad.
  claim if not old @roll.is_finished() {
    is_flawless = @roll.samples[old @roll.answers.size].fault is none
    alarms = if is_flawless and answer is :reject(_) { 1 } else { 0 }
    misses = if not is_flawless and answer is :pass { 1 } else { 0 }
    @record.false_alarms() == old @record.false_alarms() + alarms
      and @record.misses() == old @record.misses() + misses
  }

  if @roll.answer(answer) is some(outcome) { @record.add(outcome) }
}

// She can't leave a roll that's going badly for a fresh one.
pub fn Trainee.start_next_roll(edit self, seed: Int) {
  claim @level() == old @level() and identical(@record, old @record)
  claim if old @roll.is_finished() {
    @roll == deal_after(old @roll, seed)
  } else {
    identical(self, old self)
  }

  if @roll.is_finished() { @roll = deal_after(@roll, seed) }
}
