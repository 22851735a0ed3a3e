import ./fixtures { reject, sample_of, twill }
import ./loom { Fault }

fn answered(answers: [Answer], level: Level = 2) -> Roll {
  faults = [some(Fault.broken_end(1, 0)), some(Fault.missed_pick(2)), none]
  var roll = Roll(level, faults.map(fault => sample_of(twill(), fault)))
  for answer in answers { _ = roll.answer(answer) }
  roll
}

const broken = reject(:broken_end, 1, 0)
const missed = reject(:missed_pick, 0, 2)

test "a roll that's read right moves her up, but only once it's finished" {
  expect answered([broken, missed]).level_reached() == 2
  expect answered([broken, missed, :pass]).level_reached() == 3
  expect answered([broken, missed, :pass], level: top_level).level_reached() == top_level
}

test "one slip of any kind is forgiven, and two aren't" {
  slip = each(Answer.pass, reject(:broken_end, 2, 0), reject(:missed_pick, 1, 0))
  expect answered([slip, missed, :pass]).level_reached() == 3
  expect answered([slip, :pass, :pass]).level_reached() == 2
}

test "a false alarm holds her back, even if she caught every fault" {
  roll = answered([broken, missed, broken])
  expect (roll.false_alarms(), roll.slips(), roll.level_reached()) == (1, 0, 2)
}

test "a finished roll takes no more answers" {
  var roll = answered([:pass, :pass, :pass])
  expect roll.answer(broken) is none
  expect roll.outcomes() == [:missed(:broken_end), :missed(:missed_pick), :passed]
}
