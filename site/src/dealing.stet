// Deals each roll and exam, and brings the causes that she has missed or misread back in finer
// cloth.
import random { Rng }
import ./dyes { Dye }
import ./exam { Exam, exam_size, least_flawless, least_of_each_cause }
import ./grades { Grade, Level, contrast_percent, finest_grade }
import ./loom { Cause }
import ./patterns { Pattern }
import ./planting { weave }
import ./roll { Roll, is_mixed }
import ./sample { Sample, is_true_to_grade }
import ./verdict { Outcome, count_unmistakable, is_explained, is_unmistakable }

// A second look is a sample in finer cloth than her level's.
pub fn is_second_look(roll: Roll, sample: Sample) -> Bool { sample.grade > roll.level }

// The cause of every slip comes back, and so does a wrong one that she named. Each keeps coming
// back until she catches it in finer cloth.
pub spec fn is_due(roll: Roll, cause: Cause) -> Bool {
  any at, sample in roll.samples {
    outcome = roll.outcomes().get(at)
    (outcome is some(:wrong_cause(planted, named)) and (cause == planted or cause == named))
      or outcome == :missed(cause)
      or outcome == :wrong_thread(cause)
      or (sample.grade > roll.level and sample.cause() == cause and outcome != :caught(cause))
  }
}

// `from_exam` has the causes that an exam brought back while this roll waited.
pub fn causes_due(roll: Roll, from_exam: [Cause] = []) -> List<Cause> {
  claim every outcome in roll.outcomes() {
    if outcome is :wrong_cause(planted, named) { result.has(planted) and result.has(named) }
  }

  claim every cause: Cause {
    result.has(cause) == (is_due(roll, cause) or from_exam.has(cause))
  }

  outcomes = roll.outcomes()
  Cause.all.filter(cause => {
    from_exam.has(cause)
      or outcomes.any(outcome => outcome.brings_back(cause))
      or is_still_owed(roll, outcomes, cause)
  })
}

fn is_still_owed(roll: Roll, outcomes: [Outcome], cause: Cause) -> Bool {
  for at, sample in roll.samples {
    is_caught = outcomes.get(at) is some(:caught(_))
    if is_second_look(roll, sample) and sample.cause() == cause and not is_caught { return true }
  }

  false
}

// The next roll's second looks are a step finer than her level, and than any cloth that confused
// her in this roll. They share one grade, so that a grade doesn't say which cause it's for.
fn second_look_grade(roll: Roll) -> Grade {
  claim result > roll.level_reached()
  claim every at, outcome in roll.outcomes() {
    if outcome is :wrong_cause(_, _) { result > roll.samples[at].grade or result == finest_grade }
  }

  // They're never finer than that, so the cloth eases once she stops mixing causes up.
  claim result == roll.level_reached() + 1 or any at, outcome in roll.outcomes() {
    outcome is :wrong_cause(_, _) and result <= roll.samples[at].grade + 1
  }

  var finest_seen: Grade = roll.level_reached()
  for at, outcome in roll.outcomes() {
    if outcome is :wrong_cause(_, _) { finest_seen = max(finest_seen, roll.samples[at].grade) }
  }

  min(finest_seen + 1, finest_grade)
}

pub spec fn has_sample(samples: [Sample], grade: Int, cause: Cause?) -> Bool {
  any sample in samples { sample.grade == grade and sample.cause() == cause }
}

pub spec fn has_unmistakable(samples: [Sample], grade: Int, cause: Cause) -> Bool {
  any sample in samples {
    sample.grade == grade and sample.cause() == cause and is_unmistakable(sample)
  }
}

// What a sample is to have. A look-alike is one that another cause could have woven too.
data Order { cause: Cause?, may_look_alike: Bool = true }

const flawless = Order { cause: none }

fn unmistakable(cause: Cause) -> Order { Order { cause, may_look_alike: false } }

// Each cause is as likely as a flawless sample.
fn random_order(edit rng: Rng) -> Order {
  Order { cause: Cause.all.get(rng.below(Cause.all.size + 1)) }
}

// Seven samples at her level, and then a second look at each cause that's due, in the `finer`
// grade. Both parts have flawless samples, so the fineness of a cloth doesn't give its answer away.
pub fn deal(level: Level, due: [Cause], finer: Grade, seed: Int) -> Roll {
  proved require finer > level
  claim result.level == level and result.answers.is_empty() and result.samples.size >= 7
  claim every cause: Cause? { has_sample(result.samples, level, cause) }
  claim every cause: Cause { has_sample(result.samples, finer, cause) == due.has(cause) }

  claim has_sample(result.samples, finer, none) == not due.is_empty()
  claim every sample in result.samples {
    is_true_to_grade(sample) and (sample.grade == level or sample.grade == finer)
  }

  // One slip is forgiven, so she's shown each cause that's due twice with no other possible.
  claim every cause in due { has_unmistakable(result.samples[..7], level, cause) }
  claim every sample in result.samples {
    if sample.grade == finer and sample.fault is not none { is_unmistakable(sample) }
  }

  var rng = random.new(seed)
  var ordinary = Cause.all.map(cause => Order { cause, may_look_alike: not due.has(cause) })
  ordinary.extend([flawless, flawless])
  for _ in 0..2 { ordinary.push(random_order(edit rng)) }

  var samples = weave_batch(level, level, ordinary, edit rng)
  prove is_mixed(samples)

  if not due.is_empty() {
    var second_looks = due.map(cause => Order { cause, may_look_alike: false })
    second_looks.push(flawless)
    if rng.chance(0.5) { second_looks.push(flawless) }
    samples.append(weave_batch(level, finer, second_looks, edit rng))
  }

  Roll(level, samples)
}

pub fn deal_after(roll: Roll, seed: Int, from_exam: [Cause] = []) -> Roll {
  spec finer = second_look_grade(roll)
  claim result.level == roll.level_reached() and result.answers.is_empty()
  claim result.samples.size >= 7

  // Confused causes return in finer cloth, mixed with flawless samples.
  claim every outcome in roll.outcomes() {
    if outcome is :wrong_cause(planted, named) {
      has_sample(result.samples, finer, planted)
        and has_sample(result.samples, finer, named)
        and has_sample(result.samples, finer, none)
    }
  }

  // No fault gets past her for good, whatever she said of it, and even if the roll was cleared.
  claim every at, outcome in roll.outcomes() {
    if roll.samples[at].cause() is some(planted) and not outcome.is_right() {
      has_sample(result.samples, finer, planted) and has_sample(result.samples, finer, none)
    }
  }

  claim every cause: Cause {
    has_sample(result.samples, finer, cause) == (is_due(roll, cause) or from_exam.has(cause))
  }

  claim if not from_exam.is_empty() { has_sample(result.samples, finer, none) }

  // She's shown each of those causes twice with no other possible, and once is at her level.
  claim every sample in result.samples {
    if is_second_look(result, sample) and sample.cause() is some(cause) {
      is_unmistakable(sample) and has_unmistakable(result.samples[..7], result.level, cause)
    }
  }

  // Second looks are finer than the very sample that confused her, if any cloth is.
  claim every sample in result.samples { is_true_to_grade(sample) }
  claim every at, outcome in roll.outcomes() {
    seen = roll.samples[at]
    if outcome is :wrong_cause(planted, named)
        and seen.grade < finest_grade
        and is_true_to_grade(seen) {
      has_finer(result.samples, seen, planted)
        and has_finer(result.samples, seen, named)
        and has_finer(result.samples, seen, none)
    }
  }

  deal(roll.level_reached(), causes_due(roll, from_exam: from_exam), second_look_grade(roll), seed)
}

// Whether she rightly named this cause, on cloth that no other could have woven.
spec fn has_read(roll: Roll, cause: Cause) -> Bool {
  any at, answer in roll.answers {
    answer is :reject(diagnosis)
      and diagnosis.cause == cause
      and is_explained(roll.samples[at], diagnosis)
      and roll.samples[at].cause() == cause
      and is_unmistakable(roll.samples[at])
  }
}

// `played` is the roll that was dealt after `last`, with any answers at all.
pub proof fn she_cannot_climb_past_a_cause(
  last: Roll,
  from_exam: [Cause],
  seed: Int,
  played: Roll,
  cause: Cause,
) {
  require played.samples == deal_after(last, seed, from_exam: from_exam).samples
    and played.level == last.level_reached()
  require any sample in played.samples {
    is_second_look(played, sample) and sample.cause() == cause
  }

  claim if played.is_cleared() { has_read(played, cause) }

  if not played.is_cleared() { return }
  dealt = deal_after(last, seed, from_exam: from_exam)
  second = dealt.samples.find_where(
    sample => is_second_look(dealt, sample) and sample.cause() == cause
  ) else return
  prove is_unmistakable(dealt.samples[second])
    and has_unmistakable(dealt.samples[..7], dealt.level, cause)
  first = dealt.samples[..7].find_where(
    sample => sample.grade == dealt.level and sample.cause() == cause and is_unmistakable(sample)
  ) else return
  one_of_two_is_right(played, first, second)
}

// Only one slip is forgiven.
proof fn one_of_two_is_right(roll: Roll, first: Size, second: Size) {
  require roll.is_cleared() and first != second
  require first < roll.samples.size and second < roll.samples.size
  claim roll.outcomes()[first].is_right() or roll.outcomes()[second].is_right()
}

spec fn has_finer(samples: [Sample], than: Sample, cause: Cause?) -> Bool {
  any sample in samples {
    sample.cause() == cause
      and sample.draft.ends() > than.draft.ends()
      and sample.draft.picks() > than.draft.picks()
      and contrast_percent(sample.grade) < contrast_percent(than.grade)
  }
}

pub fn deal_exam(level: Level, seed: Int) -> Exam {
  claim result.level == level
  claim every question in result.questions {
    question.answer is none and question.sample.grade == level and is_true_to_grade(question.sample)
  }

  var rng = random.new(seed)
  var orders = List.filled(least_flawless, flawless)
  for cause in Cause.all {
    orders.append(List.filled(least_of_each_cause, unmistakable(cause)))
  }

  while orders.size < exam_size {
    invariant orders.size <= exam_size and orders.count_of(flawless) >= least_flawless
    invariant every cause: Cause { orders.count_of(unmistakable(cause)) >= least_of_each_cause }

    orders.push(random_order(edit rng))
  }

  Exam(level, weave_batch(level, level, orders, edit rng))
}

// Weaves a sample for each order, and shuffles them.
fn weave_batch(
  level: Level,
  grade: Grade,
  take orders: List<Order>,
  edit rng: Rng,
) -> List<Sample> {
  claim is_permutation(result.map(sample => sample.cause()), orders.map(order => order.cause))
  claim every sample in result { sample.grade == grade and is_true_to_grade(sample) }
  claim every order in orders {
    any sample in result { fills(sample, order) }
  }

  claim every sample in result {
    any order in orders { fills(sample, order) }
  }

  claim result.size == orders.size
  claim result.count(sample => sample.fault is none) >= orders.count_of(flawless)
  claim every cause: Cause {
    count_unmistakable(result, cause) >= orders.count_of(unmistakable(cause))
  }

  // A sample's pattern and dye say nothing of its cause, since what chooses them is never told it.
  claim choose_styles.calls.size == 1
  claim any choose_styles returned styles {
    result.map(sample => Style { pattern: sample.pattern, dye: sample.dye }) == styles
  }

  var shuffled = orders
  rng.shuffle(edit shuffled)
  styles = choose_styles(level, shuffled.size, edit rng)

  var samples = List<Sample>()
  for at, order in shuffled {
    invariant samples.size == at and every done in 0..at { fills(samples[done], shuffled[done]) }

    Style { pattern, dye } = styles[at]
    samples.push(
      weave(pattern, dye, grade, order.cause, edit rng, may_look_alike: order.may_look_alike)
    )
  }

  prove samples.map(sample => sample.cause()) == shuffled.map(order => order.cause)
  proof permutation_map(shuffled, old orders, order => order.cause)
  proof each_order_is_counted(samples, shuffled, :misdraw)
  prove every cause: Cause {
    count_unmistakable(samples, cause) >= shuffled.count_of(unmistakable(cause))
  } by {
    each_order_is_counted(samples, shuffled, cause)
  }

  samples
}

proof fn each_order_is_counted(samples: [Sample], orders: [Order], cause: Cause) {
  require samples.size == orders.size and every at, order in orders { fills(samples[at], order) }
  claim samples.count(sample => sample.fault is none) >= orders.count_of(flawless)
  claim count_unmistakable(samples, cause) >= orders.count_of(unmistakable(cause))

  if samples.size > 0 { each_order_is_counted(samples[1..], orders[1..], cause) }
}

spec fn fills(sample: Sample, order: Order) -> Bool {
  sample.cause() == order.cause
    and (order.may_look_alike or order.cause is none or is_unmistakable(sample))
}

data Style { pattern: Pattern, dye: Dye }

fn choose_styles(level: Level, count: Size, edit rng: Rng) -> List<Style> {
  claim result.size == count

  var patterns = Pattern.all.filter(pattern => pattern.from_level <= level)
  var dyes = Dye.all.map(dye => dye)
  rng.shuffle(edit patterns)
  rng.shuffle(edit dyes)
  List.filled_by(count, at => Style {
    pattern: patterns[at % patterns.size],
    dye: dyes[at % dyes.size],
  })
}
