// Deals each roll and each exam, by saying what its samples are to have.
import random
import ./batch { Order, flawless, random_order, unmistakable, weave_batch }
import ./exam { Exam, exam_size, least_flawless, least_of_each_cause }
import ./grades { Grade, Level, contrast_percent, finest_grade }
import ./loom { Cause }
import ./roll { Roll, is_mixed }
import ./sample { Sample, is_true_to_grade }
import ./second_looks { causes_due, is_due, is_second_look, second_look_grade }
import ./verdict { is_unmistakable }

// A roll opens with this many samples in her level's grade.
pub const ordinary_count = 7

// The ordinary samples, and then a second look at each cause that's due, in the `finer` grade. Both
// parts have flawless samples, so the fineness of a cloth doesn't give its answer away.
pub fn deal(level: Level, due: [Cause], finer: Grade, seed: Int) -> Roll {
  proved require finer > level
  claim result.level == level
    and result.answers.is_empty()
    and result.samples.size >= ordinary_count
  claim every cause: Cause? { has_sample(result.samples, level, cause) }
  claim every cause: Cause { has_sample(result.samples, finer, cause) == due.has(cause) }

  claim has_sample(result.samples, finer, none) == not due.is_empty()
  claim every sample in result.samples {
    is_true_to_grade(sample) and (sample.grade == level or sample.grade == finer)
  }

  // One slip is forgiven, so she's shown each cause that's due twice with no other possible.
  claim every cause in due {
    has_unmistakable(result.samples[..ordinary_count], level, cause)
  }

  claim every sample in result.samples {
    if sample.grade == finer and sample.fault is not none { is_unmistakable(sample) }
  }

  var rng = random.new(seed)
  var ordinary =
    Cause.all.map(cause => if due.has(cause) { unmistakable(cause) } else { Order { cause } })
  ordinary.extend([flawless, flawless])
  for _ in ordinary.size..ordinary_count { ordinary.push(random_order(edit rng)) }

  var samples = weave_batch(level, level, ordinary, edit rng)
  prove has_sample(samples, level, Cause.broken_end) and has_sample(samples, level, Cause.misdraw)
  prove has_sample(samples, level, none)
  prove is_mixed(samples)

  if not due.is_empty() {
    var finer_orders = due.map(unmistakable)
    finer_orders.push(flawless)
    if rng.chance(0.5) { finer_orders.push(flawless) }
    samples.append(weave_batch(level, finer, finer_orders, edit rng))
  }

  Roll(level, samples)
}

pub fn deal_after(roll: Roll, seed: Int, from_exam: [Cause] = []) -> Roll {
  spec finer = second_look_grade(roll)
  claim result.level == roll.level_reached() and result.answers.is_empty()
  claim result.samples.size >= ordinary_count

  // No fault gets past her for good, whatever she said of it, and even if the roll was cleared.
  claim every at, outcome in roll.outcomes() {
    if roll.samples[at].cause() is some(planted) and not outcome.is_right() {
      has_sample(result.samples, finer, planted) and has_sample(result.samples, finer, none)
    }
  }

  // Just the causes that are due return, and those include both causes of a mix-up.
  claim every cause: Cause {
    has_sample(result.samples, finer, cause) == (is_due(roll, cause) or from_exam.has(cause))
  }

  claim if not from_exam.is_empty() { has_sample(result.samples, finer, none) }

  // She's shown each of those causes twice with no other possible, and once is at her level.
  claim every sample in result.samples {
    if is_second_look(result, sample) and sample.cause() is some(cause) {
      is_unmistakable(sample)
        and has_unmistakable(result.samples[..ordinary_count], result.level, cause)
    }
  }

  // Second looks are finer than the very sample that confused her, if any cloth is.
  claim every sample in result.samples { is_true_to_grade(sample) }
  claim every at, outcome in roll.outcomes() {
    seen = roll.samples[at]
    if outcome is :wrong_cause(planted, named)
        and seen.grade < finest_grade
        and is_true_to_grade(seen) {
      has_finer(result.samples, seen, planted)
        and has_finer(result.samples, seen, named)
        and has_finer(result.samples, seen, none)
    }
  }

  deal(roll.level_reached(), causes_due(roll, from_exam: from_exam), second_look_grade(roll), seed)
}

spec fn has_sample(samples: [Sample], grade: Int, cause: Cause?) -> Bool {
  any sample in samples { sample.grade == grade and sample.cause() == cause }
}

pub spec fn has_unmistakable(samples: [Sample], grade: Int, cause: Cause) -> Bool {
  any sample in samples {
    sample.grade == grade and sample.cause() == cause and is_unmistakable(sample)
  }
}

spec fn has_finer(samples: [Sample], than: Sample, cause: Cause?) -> Bool {
  any sample in samples {
    sample.cause() == cause
      and sample.draft.ends() > than.draft.ends()
      and sample.draft.picks() > than.draft.picks()
      and contrast_percent(sample.grade) < contrast_percent(than.grade)
  }
}

pub fn deal_exam(level: Level, seed: Int) -> Exam {
  claim result.level == level
  claim every question in result.questions {
    question.answer is none and question.sample.grade == level and is_true_to_grade(question.sample)
  }

  var rng = random.new(seed)
  var orders = List.filled(least_flawless, flawless)
  for cause in Cause.all {
    orders.append(List.filled(least_of_each_cause, unmistakable(cause)))
  }

  while orders.size < exam_size {
    invariant orders.size <= exam_size and orders.count_of(flawless) >= least_flawless
    invariant every cause: Cause { orders.count_of(unmistakable(cause)) >= least_of_each_cause }

    orders.push(random_order(edit rng))
  }

  Exam(level, weave_batch(level, level, orders, edit rng))
}
