import ./dealing { deal_exam }
import ./exam_fixtures { Blunder, answers_with }
import ./fixtures { reject, right_answer }

fn score_with(blunders: [Blunder], seed: Int) -> Score {
  var exam = deal_exam(1, seed)
  for at, answer in answers_with(exam, blunders) { exam.answer(at, answer else continue) }
  exam.score()
}

test "a false alarm, a miss and a wrong thread together are forgiven, as are two wrong causes" {
  seed = each(0..5)
  expect score_with([], seed).signs_off()
  one_of_each = score_with([:false_alarm, :miss, :wrong_thread], seed)
  expect one_of_each == Score { unanswered: 0, false_alarms: 1, misses: 1, misreadings: 1 }
  expect one_of_each.signs_off() and score_with([:wrong_cause, :wrong_cause], seed).signs_off()
}

test "each way of falling short is a reason, and every reason is given" {
  seed = each(0..5)
  expect score_with([:miss, :miss], seed).shortfalls() == [:misses]
  expect score_with([:false_alarm, :false_alarm], seed).shortfalls() == [:false_alarms]
  expect score_with([:wrong_thread; 3], seed).shortfalls() == [:slips]
  expect score_with([:blank], seed).shortfalls() == [:unanswered]
  worst = score_with([:blank, :false_alarm, :false_alarm, :miss, :miss, :wrong_cause], seed)
  expect worst.shortfalls() == Shortfall.all
}

test "an unanswered sample is neither a slip nor a false alarm" {
  expect score_with([:blank], 0)
    == Score { unanswered: 1, false_alarms: 0, misses: 0, misreadings: 0 }
  expect deal_exam(1, 0).score()
    == Score { unanswered: 20, false_alarms: 0, misses: 0, misreadings: 0 }
}

test "neither rejecting nor passing all 20 signs her off" (level: Level, seed: Int) {
  var exam = deal_exam(level, seed)
  for at, sample in exam.samples() {
    exam.answer(
      at,
      if sample.fault is none { reject(:misdraw, 0, 0) } else { right_answer(sample) },
    )
  }

  rejected = exam.score()
  expect 5 <= rejected.false_alarms <= 8 and rejected.misses == 0 and not rejected.signs_off()

  for at in 0..20 { exam.answer(at, :pass) }
  passed = exam.score()
  expect 12 <= passed.misses <= 15 and passed.false_alarms == 0 and not passed.signs_off()
}

test "the next unanswered sample is the first ahead of her, or else the first of all" {
  var exam = deal_exam(1, 0)
  for at in 0..20 {
    if at is not 2 | 4 | 11 { exam.answer(at, :pass) }
  }

  expect [0, 3, 4, 5, 12, 20].filter_map(from => exam.next_unanswered(from)) == [2, 4, 4, 11, 2, 2]
  for at in [2, 4, 11] { exam.answer(at, :pass) }
  expect exam.next_unanswered(5) is none
}
