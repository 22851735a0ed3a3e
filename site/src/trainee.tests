import ./fixtures { right_answer }
import ./grades { top_level }
import ./loom { Cause, Crossing }
import ./sample { Sample }
import ./verdict { Diagnosis }

fn play_roll(edit trainee: Trainee, seed: Int, choose: fn(Sample) -> Answer) {
  for sample in copy trainee.roll.samples { trainee.answer(choose(sample)) }
  trainee.start_next_roll(seed)
}

test "a trainee who reads every sample climbs a level with each roll" {
  var trainee = Trainee(1)
  for rolls in 1..=7 {
    play_roll(edit trainee, rolls, right_answer)
    expect trainee.level() == min(1 + rolls, top_level)
  }

  expect trainee.record.catches() + trainee.record.times(:passed) == 49
}

test "one who rejects everything stays put, though she reads every fault right" (
  seeds: [Int; 3],
  cause: Cause,
) {
  var trainee = Trainee(1)
  guess = Answer.reject(Diagnosis { cause, mark: Crossing { end: 0, pick: 0 } })
  for seed in seeds {
    play_roll(edit trainee, seed, sample => if sample.fault is none {
      guess
    } else {
      right_answer(sample)
    })
  }

  expect trainee.level() == 1 and trainee.record.misses() == 0
  expect trainee.record.false_alarms() == trainee.record.flawless_samples()
}

test "a trainee is saved and read back in the middle of a roll" {
  var trainee = Trainee(1)
  trainee.answer(:pass)
  trainee.answer(right_answer(trainee.roll.samples[1]))
  expect json.try_decode<Trainee>(json.encode(trainee)) == trainee
}
