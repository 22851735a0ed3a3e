import ./exam_fixtures { current_exam, sit }
import ./fixtures { another_thread, reject, right_answer }
import ./grades { top_level }
import ./loom { Cause, Crossing }
import ./roll_fixtures { earn_try, play_roll }
import ./sample { Sample }
import ./standing { highest_sign_off }
import ./verdict { Diagnosis, possible_causes }

test "a trainee who reads every sample climbs a level with each roll" {
  var trainee = Trainee(1)
  for rolls in 1..=7 {
    play_roll(edit trainee, rolls, right_answer)
    expect trainee.level() == min(1 + rolls, top_level)
  }

  expect trainee.record.catches() + trainee.record.times(:passed) == 49
}

test "one who rejects everything stays put, though she reads every fault right" (
  seeds: [Int; 3],
  cause: Cause,
) {
  var trainee = Trainee(1)
  guess = Answer.reject(Diagnosis { cause, mark: Crossing { end: 0, pick: 0 } })
  for seed in seeds {
    play_roll(edit trainee, seed, sample => if sample.fault is none {
      guess
    } else {
      right_answer(sample)
    })
  }

  expect trainee.level() == 1 and trainee.record.misses() == 0
  expect trainee.record.false_alarms() == trainee.record.flawless_samples()
}

test "a trainee is saved and read back in the middle of a roll" {
  var trainee = Trainee(1)
  trainee.answer(:pass)
  trainee.answer(right_answer(trainee.roll.samples[1]))
  expect json.try_decode<Trainee>(json.encode(trainee)) == trainee
}

type Place = Int where 0 <= it < 9
type Mistake = pass | reject_another_thread
type Mistakes = List<(Place, Mistake)> where it.size <= 4

data Model { level: Int = 1, false_alarms: Int = 0, misses: Int = 0, misreadings: Int = 0 }

test "her level and her totals agree with a plain count of her mistakes" (
  seed: Int,
  rolls: [Mistakes; 3],
) {
  var trainee = Trainee { roll: deal(1, Cause.all, 2, seed), record: Record() }, model = Model {}
  for mistakes in rolls {
    before = copy model
    for at, sample in copy trainee.roll.samples {
      expect trainee.level() == model.level
      is_flawless = sample.fault is none
      match mistakes.first_where(((place, _)) => place == at) {
        none => trainee.answer(right_answer(sample))
        some((_, :pass)) => {
          trainee.answer(:pass)
          if not is_flawless { model.misses += 1 }
        }
        some((_, :reject_another_thread)) => {
          trainee.answer(another_thread(sample))
          if is_flawless { model.false_alarms += 1 } else { model.misreadings += 1 }
        }
      }
    }

    slips = model.misses + model.misreadings - before.misses - before.misreadings
    if model.false_alarms == before.false_alarms and slips <= 1 { model.level += 1 }
    trainee.start_next_roll(seed)
    expect model == Model {
      level: trainee.level(),
      false_alarms: trainee.record.false_alarms(),
      misses: trainee.record.misses(),
      misreadings: trainee.record.misreadings(),
    }
  }
}

// In everyone's first roll, she gives these answers by place, and reads the other samples right.
fn after_first_roll(mistakes: [(Int, Answer)], seed: Int) -> Trainee {
  var trainee = Trainee(101)
  for at, sample in copy trainee.roll.samples {
    mistake = mistakes.first_where(((place, _)) => place == at)
    trainee.answer(mistake.map(((_, answer)) => answer) else right_answer(sample))
  }

  trainee.start_next_roll(seed)
  trainee
}

// Her second looks are all this wide. They have these causes, and one or two are flawless.
fn expect_second_looks(trainee: Trainee, width: Int, causes: [Cause]) {
  samples = trainee.roll.samples[7..]
  expect samples.all(sample => sample.draft.ends() == width)
  expect samples.filter_map(sample => sample.cause()).sorted_by(cause => Int(cause)) == causes
  expect 1 <= samples.size - causes.size <= 2
}

test "one miss lets her move up, and its cause comes back a grade above her new level" (seed: Int) {
  trainee = after_first_roll([(2, :pass)], seed)
  expect trainee.level() == 2 and trainee.roll.samples[..7].all(sample => sample.draft.ends() == 30)
  expect_second_looks(trainee, 35, [:misdraw])
}

test "a miss and a wrong thread hold her back, and both causes return" (seed: Int) {
  trainee = after_first_roll([(2, :pass), (4, reject(:missed_pick, 0, 2))], seed)
  expect trainee.level() == 1
  expect_second_looks(trainee, 30, [:missed_pick, :misdraw])
}

test "a false alarm holds her back, and earns no second look" (seed: Int) {
  trainee = after_first_roll([(1, reject(:broken_end, 3, 3))], seed)
  expect trainee.level() == 1 and trainee.roll.samples.size == 7
}

fn called_broken(sample: Sample) -> Answer {
  some(:misdraw(end, _)) = sample.fault else panic("it has no misdrawn end")
  reject(:broken_end, end, 0)
}

test "one who can't read a misdrawn end moves up once, and no further" {
  career = each(0..10)
  var trainee = Trainee(101)
  for roll in 0..30 {
    play_roll(edit trainee, career * 30 + roll, sample => {
      if sample.cause() != Cause.misdraw { return right_answer(sample) }
      if possible_causes(sample).has(:broken_end) { called_broken(sample) } else { :pass }
    })

    expect trainee.level() == 2
  }
}

test "a wrong cause makes all of the second looks finer, and a miss doesn't" (seed: Int) {
  is_confused = each(true, false)
  var trainee = Trainee { roll: deal(1, [:misdraw], 2, seed), record: Record() }
  passed = trainee.roll.samples.find_where(sample => sample.cause() == Cause.missed_pick)
  for at, sample in copy trainee.roll.samples {
    trainee.answer(
      if at >= 7 and sample.fault is not none {
        if is_confused { called_broken(sample) } else { :pass }
      } else if at == passed {
        :pass
      } else {
        right_answer(sample)
      }
    )
  }

  trainee.start_next_roll(seed)
  expect trainee.level() == 1
  if is_confused {
    expect_second_looks(trainee, 35, Cause.all)
  } else {
    expect_second_looks(trainee, 30, [:missed_pick, :misdraw])
  }
}

test "her roll waits for an exam, which changes neither her level nor her totals" {
  var trainee = Trainee(101)
  for sample in copy trainee.roll.samples[..each(2, 7)] { trainee.answer(right_answer(sample)) }
  before = copy trainee
  trainee.start_exam(0)
  expect current_exam(trainee).level == before.level()
  trainee.answer(:pass)
  trainee.start_next_roll(0)
  sit(edit trainee, blunders: [:miss, :false_alarm])
  expect trainee.roll == before.roll and trainee.record == before.record
}

test "a try is earned only by clearing a roll that was dealt after the exam" {
  var trainee = Trainee(101)
  sit(edit trainee)
  play_roll(edit trainee, 1, right_answer)
  expect trainee.level() == 2 and not trainee.standing.may_start()
  play_roll(edit trainee, 2, _ => :pass)
  expect not trainee.standing.may_start()
  for sample in copy trainee.roll.samples {
    expect not trainee.standing.may_start()
    trainee.answer(right_answer(sample))
  }

  expect trainee.standing.may_start()
}

test "she keeps a try until she uses it, and tries don't add up, even at the top level" {
  var trainee = Trainee(101)
  for _ in 0..4 {
    for seed in 0..3 { play_roll(edit trainee, seed, right_answer) }
    play_roll(edit trainee, 3, _ => :pass)
    sit(edit trainee)
    trainee.start_exam(1)
    expect not trainee.standing.is_sitting()
  }

  expect trainee.results.map(listed => listed.level) == [4, 6, 6, 6]
}

test "a later failure doesn't take a sign-off away" {
  var trainee = Trainee(101), highest = List<Level?>()
  for fails_it in [true, false, true, false] {
    if fails_it { sit(edit trainee, blunders: [:blank]) } else { sit(edit trainee) }
    highest.push(highest_sign_off(trainee.results))
    earn_try(edit trainee)
  }

  expect highest == [none, some(3), some(3), some(6)]
}

test "an exam's slips come back in the next roll, with the waiting roll's, and only once" {
  seed = each(0..8)
  var trainee = Trainee(101)
  trainee.start_exam(seed)
  samples = current_exam(trainee).samples()
  for at, sample in samples {
    if sample.cause() == Cause.missed_pick { trainee.answer_exam(at, :pass) }
    if sample.fault is none { trainee.answer_exam(at, reject(:broken_end, 0, 0)) }
  }

  trainee.hand_in(Clock.now())
  play_roll(edit trainee, seed, sample => {
    if sample.cause() == Cause.misdraw { :pass } else { right_answer(sample) }
  })

  expect_second_looks(trainee, 35, [:missed_pick, :misdraw])
  play_roll(edit trainee, seed, right_answer)
  expect trainee.roll.samples.size == 7
}

test "catching a second look in the waiting roll doesn't make up for an exam's slip" {
  var trainee = Trainee { roll: deal(1, Cause.all, 2, 0), record: Record() }
  sit(edit trainee, blunders: [:wrong_thread])
  due = trainee.standing.causes_due()
  play_roll(edit trainee, 0, right_answer)
  expect due.size == 1
  expect_second_looks(trainee, 35, due)
}

test "a trainee is saved and read back during an exam, and after it" {
  var trainee = Trainee(1)
  trainee.start_exam(0)
  trainee.answer_exam(3, reject(:misdraw, 1, 2))
  expect json.try_decode<Trainee>(json.encode(trainee)) == trainee
  trainee.hand_in(Clock.now())
  expect json.try_decode<Trainee>(json.encode(trainee)) == trainee
}
