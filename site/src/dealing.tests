import ./dyes { Dye }
import ./fixtures { reject }
import ./patterns { Pattern }
import ./verdict { judge, possible_causes }

test "a roll has seven ordinary samples, and then the second looks" (level: Level, seed: Int) {
  samples = deal(level, [:broken_end, :misdraw], level + 1, seed).samples
  expect samples[..7].all(sample => sample.grade == level)
  expect 2 <= samples[..7].count(sample => sample.fault is none) <= 4
  expect samples[7..].all(sample => sample.grade == level + 1)
  expect samples[7..].count(sample => sample.fault is not none) == 2
  expect 1 <= samples[7..].count(sample => sample.fault is none) <= 2
  expect samples.all(sample => sample.pattern.from_level <= level)
}

test "a sample's place in the roll doesn't give it away" {
  rolls = List.filled_by(60, seed => deal(1, [:misdraw], 2, seed))
  at = each(0..9)
  expect 10 <= rolls.count(roll => roll.samples[at].fault is none) <= 50
}

fn share_with(samples: [Sample], cause: Cause?) -> F64 {
  F64(samples.count(sample => sample.cause() == cause)) / F64(samples.size)
}

// Each cause is about as common in the group as it is among all the samples, and so is no fault.
fn is_typical(group: [Sample], samples: [Sample]) -> Bool {
  causes: List<Cause?> = [none, :broken_end, :missed_pick, :misdraw]
  causes.all(cause => (share_with(group, cause) - share_with(samples, cause)).abs() < 0.08)
}

test "neither pattern, dye nor place says what a sample's cause is, or whether it has one" {
  level = each(1, 6)
  rolls = List.filled_by(1000, seed => deal(level, Cause.all, level + 1, seed))
  for (first, last) in [(0, 6), (7, 10)] {
    grade = rolls[0].samples[first].grade
    samples = rolls.flat_map(roll => roll.samples.filter(sample => sample.grade == grade))
    for dye in Dye.all {
      expect is_typical(samples.filter(sample => sample.dye == dye), samples)
    }

    for pattern in Pattern.all.filter(pattern => pattern.from_level <= level) {
      expect is_typical(samples.filter(sample => sample.pattern == pattern), samples)
    }

    for at in first..=last {
      expect is_typical(rolls.map(roll => roll.samples[at]), samples)
    }
  }
}

test "a cause that's due comes twice with no other possible, and look-alikes still come up" {
  level = each(1..=6)
  var look_alikes = 0
  for seed in 0..334 {
    roll = deal(level, [:broken_end, :misdraw], level + 1, level * 1000 + seed)
    causes = roll.samples.map(possible_causes)
    expect causes[7..].all(possible => possible.size <= 1)
    expect causes[..7].has([:broken_end]) and causes[..7].has([:misdraw])
    look_alikes += causes[..7].count(possible => possible.size > 1)
  }

  expect look_alikes > 0
}

test "an exam has four of each cause with no other possible, and five to eight flawless samples" {
  level = each(1..=6)
  var look_alikes = 0, flawless_counts = Set<Int>()
  for seed in 0..334 {
    samples = deal_exam(level, level * 1000 + seed).samples()
    expect samples.size == 20 and samples.all(sample => sample.draft.ends() == 20 + 5 * level)
    causes = samples.map(possible_causes)
    expect Cause.all.all(cause => causes.count(possible => possible == [cause]) >= 4)
    flawless_counts.add(causes.count(possible => possible.is_empty()))

    for at, sample in samples {
      if causes[at].size < 2 { continue }
      look_alikes += 1
      flaw = sample.draft.differences(sample.fault, none)[0]
      expect causes[at].all(cause => judge(sample, reject(cause, flaw.end, flaw.pick)).is_right())
    }
  }

  expect look_alikes > 0 and flawless_counts == Set.of([5, 6, 7, 8])
}

test "neither pattern, dye nor place gives an exam's answers away" {
  level = each(1, 6)
  exams = List.filled_by(1000, seed => deal_exam(level, seed).samples())
  samples = exams.flat_map(dealt => dealt)
  for dye in Dye.all {
    expect is_typical(samples.filter(sample => sample.dye == dye), samples)
  }

  for pattern in Pattern.all.filter(pattern => pattern.from_level <= level) {
    expect is_typical(samples.filter(sample => sample.pattern == pattern), samples)
  }

  for at in 0..20 { expect is_typical(exams.map(dealt => dealt[at]), samples) }
}
