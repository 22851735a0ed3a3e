// All that's saved about a trainee. Her level isn't stored, since it follows from her roll.
import json { Json }
import ./dealing { deal, deal_after }
import ./grades { Level }
import ./record { Record }
import ./roll { Roll }
import ./verdict { Answer, judge }

pub type Trainee { pub readonly roll: Roll, pub readonly record: Record }

pub Trainee is Json

pub fn Trainee.new(seed: Int) -> Trainee {
  claim result.level() == 1

  Trainee { roll: deal(1, [], seed), record: Record() }
}

pub fn Trainee.level(self) -> Level { @roll.level_reached() }

pub fn Trainee.answer(edit self, answer: Answer) {
  claim old @level() <= @level() <= old @level() + 1
  claim if not old @roll.is_finished() {
    outcome = judge(@roll.samples[old @roll.answers.size], answer)
    @record.times(outcome) == old @record.times(outcome) + 1
  }

  if @roll.answer(answer) is some(outcome) { @record.add(outcome) }
}

// She can't leave a roll that's going badly for a fresh one.
pub fn Trainee.start_next_roll(edit self, seed: Int) {
  claim @level() == old @level() and identical(@record, old @record)
  claim if old @roll.is_finished() {
    @roll == deal_after(old @roll, seed)
  } else {
    identical(self, old self)
  }

  if @roll.is_finished() { @roll = deal_after(@roll, seed) }
}
