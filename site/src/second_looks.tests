import ./dealing { deal_after }
import ./fixtures { reject, sample_of, twill }
import ./loom { Fault }
import ./roll_fixtures {
  answered, broken_sample, flawless_sample, missed_sample, says_broken, says_missed,
}
import ./verdict { Answer }

// Its missed pick is a second look.
const second_look_roll = Roll(1, [broken_sample(), flawless_sample(), missed_sample(grade: 2)])

test "both causes of a mix-up are due" {
  expect causes_due(answered(second_look_roll, [reject(:misdraw, 1, 0), :pass, says_missed]))
    == [:broken_end, :misdraw]
}

test "a miss or a wrong thread brings back just the cause that was planted" {
  first = each(Answer.pass, reject(:broken_end, 2, 0))
  second = each(Answer.pass, says_broken)
  expect causes_due(answered(second_look_roll, [first, second, says_missed])) == [:broken_end]
}

test "a false alarm brings nothing back" {
  second = each(Answer.pass, reject(each(Cause.all), 1, 0))
  expect causes_due(answered(second_look_roll, [says_broken, second, says_missed])).is_empty()
}

test "catching a second look doesn't make up for a slip on the same cause" {
  longer = Roll(1, [sample_of(twill(), Fault.missed_pick(1))] + second_look_roll.samples)
  expect causes_due(answered(longer, [:pass, says_broken, :pass, says_missed])) == [:missed_pick]
}

test "a cause stays due until it's caught in finer cloth" {
  last = each(Answer.pass, reject(:missed_pick, 0, 1))
  expect causes_due(answered(second_look_roll, [says_broken, :pass, last])) == [:missed_pick]
}

// The grade of the second looks in each roll, if she answers them all in these ways. She mixes up
// two causes in the first roll, and misses every ordinary fault after that, so she stays at
// level 1.
fn grades_after(answers: [Answer]) -> List<Grade> {
  var roll = deal_after(answered(second_look_roll, [reject(:missed_pick, 1, 0), :pass, :pass]), 0)
  var grades = List<Grade>()
  for seed, answer in answers {
    for sample in copy roll.samples {
      _ = roll.answer(if is_second_look(roll, sample) { answer } else { :pass })
    }

    roll = deal_after(roll, seed)
    grades.push(roll.samples[7].grade)
  }

  grades
}

test "second looks get finer while she mixes causes up, and ease once she only misses them" {
  expect grades_after(List.filled(6, says_missed) + [Answer.pass]) == [3, 4, 5, 6, 7, 7, 2]
}
