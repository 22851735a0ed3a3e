import ./dealing { deal_after }
import ./fixtures { reject, sample_of, twill }
import ./loom { Fault }
import ./verdict { Answer }

// This has a broken end and a flawless sample, and then a second look at a missed pick.
fn answered(answers: [Answer]) -> Roll {
  var roll = Roll(1, [
    sample_of(twill(), Fault.broken_end(1, 0)),
    sample_of(twill(), none),
    sample_of(twill(), Fault.missed_pick(2), grade: 2),
  ])
  for answer in answers { _ = roll.answer(answer) }
  roll
}

const broken = reject(:broken_end, 1, 0)
const missed = reject(:missed_pick, 0, 2)

test "both causes of a mix-up are due" {
  expect causes_due(answered([reject(:misdraw, 1, 0), :pass, missed])) == [:broken_end, :misdraw]
}

test "a miss or a wrong thread brings back just the cause that was planted" {
  first = each(Answer.pass, reject(:broken_end, 2, 0))
  expect causes_due(answered([first, each(Answer.pass, broken), missed])) == [:broken_end]
}

test "a false alarm brings nothing back" {
  second = each(Answer.pass, reject(each(Cause.all), 1, 0))
  expect causes_due(answered([broken, second, missed])).is_empty()
}

test "catching a second look doesn't make up for a slip on the same cause" {
  roll = answered([broken, :pass, missed])
  var longer = Roll(1, [sample_of(twill(), Fault.missed_pick(1))] + roll.samples)
  for answer in [Answer.pass] + roll.answers { _ = longer.answer(answer) }
  expect causes_due(longer) == [:missed_pick]
}

test "a cause stays due until it's caught in finer cloth" {
  last = each(Answer.pass, reject(:missed_pick, 0, 1))
  expect causes_due(answered([broken, :pass, last])) == [:missed_pick]
}

// The grade of the second looks in each roll, if she answers them all in these ways. She mixes up
// two causes in the first roll, and misses every ordinary fault after that, so she stays at
// level 1.
fn grades_after(answers: [Answer]) -> List<Grade> {
  var roll = deal_after(answered([reject(:missed_pick, 1, 0), :pass, :pass]), 0)
  var grades = List<Grade>()
  for seed, answer in answers {
    for sample in copy roll.samples {
      _ = roll.answer(if is_second_look(roll, sample) { answer } else { :pass })
    }

    roll = deal_after(roll, seed)
    grades.push(roll.samples[7].grade)
  }

  grades
}

test "second looks get finer while she mixes causes up, and ease once she only misses them" {
  expect grades_after(List.filled(6, missed) + [Answer.pass]) == [3, 4, 5, 6, 7, 7, 2]
}
