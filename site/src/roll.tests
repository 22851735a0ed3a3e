import ./fixtures { reject }
import ./roll_fixtures {
  answered, broken_sample, flawless_sample, missed_sample, says_broken, says_missed,
}

fn short_roll(level: Level = 2) -> Roll {
  Roll(level, [broken_sample(), missed_sample(), flawless_sample()])
}

test "a roll that's read right moves her up, but only once it's finished" {
  expect answered(short_roll(), [says_broken, says_missed]).level_reached() == 2
  expect answered(short_roll(), [says_broken, says_missed, :pass]).level_reached() == 3
  expect answered(short_roll(level: top_level), [says_broken, says_missed, :pass]).level_reached()
    == top_level
}

test "one slip of any kind is forgiven, and two aren't" {
  slip = each(Answer.pass, reject(:broken_end, 2, 0), reject(:missed_pick, 1, 0))
  expect answered(short_roll(), [slip, says_missed, :pass]).level_reached() == 3
  expect answered(short_roll(), [slip, :pass, :pass]).level_reached() == 2
}

test "a false alarm holds her back, even if she caught every fault" {
  roll = answered(short_roll(), [says_broken, says_missed, says_broken])
  expect (roll.false_alarms(), roll.slips(), roll.level_reached()) == (1, 0, 2)
}

test "a finished roll takes no more answers" {
  var roll = answered(short_roll(), [:pass, :pass, :pass])
  expect roll.answer(says_broken) is none
  expect roll.outcomes() == [:missed(:broken_end), :missed(:missed_pick), :passed]
}
