// Samples for a short roll, and ways to answer a roll without the page.
import ./fixtures { reject, right_answer, sample_of, twill }
import ./grades { Grade }
import ./loom { Fault }
import ./roll { Roll }
import ./sample { Sample }
import ./trainee { Trainee }
import ./verdict { Answer }

pub fn flawless_sample() -> Sample { sample_of(twill(), none) }
pub fn broken_sample() -> Sample { sample_of(twill(), Fault.broken_end(1, 0)) }

pub fn missed_sample(grade: Grade = 1) -> Sample {
  sample_of(twill(), Fault.missed_pick(2), grade: grade)
}

// The right answers to those two flawed samples.
pub const says_broken = reject(:broken_end, 1, 0)
pub const says_missed = reject(:missed_pick, 0, 2)

pub fn answered(take roll: Roll, answers: [Answer]) -> Roll {
  for answer in answers { _ = roll.answer(answer) }
  roll
}

// She answers a whole roll, and starts the next.
pub fn play_roll(edit trainee: Trainee, seed: Int, choose: fn(Sample) -> Answer) {
  for sample in copy trainee.roll.samples { trainee.answer(choose(sample)) }
  trainee.start_next_roll(seed)
}

// After an exam, she clears the roll that was waiting and then the one that counts.
pub fn earn_try(edit trainee: Trainee) {
  for seed in 0..2 { play_roll(edit trainee, seed, right_answer) }
}

// A newcomer who reads every sample right, at the start, in the middle and at the end of each of
// her first two rolls.
pub fn moments() -> List<Trainee> {
  var trainee = Trainee(101), found = List<Trainee>()
  for seed in 0..2 {
    found.push(trainee)
    for at, sample in copy trainee.roll.samples {
      trainee.answer(right_answer(sample))
      if at == 2 or trainee.roll.is_finished() { found.push(trainee) }
    }

    trainee.start_next_roll(seed)
  }

  found
}
