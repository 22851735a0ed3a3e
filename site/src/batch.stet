// Weaves a batch of samples to order, so that only the cloth says which order each one fills.
import random { Rng }
import ./dyes { Dye }
import ./grades { Grade, Level }
import ./loom { Cause }
import ./patterns { Pattern }
import ./planting { weave }
import ./sample { Sample, is_true_to_grade }
import ./verdict { count_unmistakable, is_unmistakable }

// What a sample is to have. A look-alike is one that another cause could have woven too.
pub data Order { cause: Cause?, may_look_alike: Bool = true }

pub const flawless = Order { cause: none }

pub fn unmistakable(cause: Cause) -> Order { Order { cause, may_look_alike: false } }

// Each cause is as likely as a flawless sample.
pub fn random_order(edit rng: Rng) -> Order {
  Order { cause: Cause.all.get(rng.below(Cause.all.size + 1)) }
}

// Weaves a sample for each order, and shuffles them.
pub fn weave_batch(
  level: Level,
  grade: Grade,
  take orders: List<Order>,
  edit rng: Rng,
) -> List<Sample> {
  claim is_permutation(result.map(sample => sample.cause()), orders.map(order => order.cause))
  claim every sample in result { sample.grade == grade and is_true_to_grade(sample) }
  claim every order in orders {
    any sample in result { fills(sample, order) }
  }

  claim every sample in result {
    any order in orders { fills(sample, order) }
  }

  claim result.size == orders.size
  claim result.count(sample => sample.fault is none) >= orders.count_of(flawless)
  claim every cause: Cause {
    count_unmistakable(result, cause) >= orders.count_of(unmistakable(cause))
  }

  // A sample's pattern and dye say nothing of its cause, since what chooses them is never told it.
  claim choose_styles.calls.size == 1
  claim any choose_styles returned styles {
    result.map(sample => Style { pattern: sample.pattern, dye: sample.dye }) == styles
  }

  var shuffled = orders
  rng.shuffle(edit shuffled)
  styles = choose_styles(level, shuffled.size, edit rng)

  var samples = List<Sample>()
  for at, order in shuffled {
    invariant samples.size == at and every done in 0..at { fills(samples[done], shuffled[done]) }

    Style { pattern, dye } = styles[at]
    samples.push(
      weave(pattern, dye, grade, order.cause, edit rng, may_look_alike: order.may_look_alike)
    )
  }

  prove samples.map(sample => sample.cause()) == shuffled.map(order => order.cause)
  proof permutation_map(shuffled, old orders, order => order.cause)
  proof each_order_is_counted(samples, shuffled, :misdraw)
  prove every cause: Cause {
    count_unmistakable(samples, cause) >= shuffled.count_of(unmistakable(cause))
  } by {
    each_order_is_counted(samples, shuffled, cause)
  }

  samples
}

proof fn each_order_is_counted(samples: [Sample], orders: [Order], cause: Cause) {
  require samples.size == orders.size and every at, order in orders { fills(samples[at], order) }
  claim samples.count(sample => sample.fault is none) >= orders.count_of(flawless)
  claim count_unmistakable(samples, cause) >= orders.count_of(unmistakable(cause))

  if samples.size > 0 { each_order_is_counted(samples[1..], orders[1..], cause) }
}

spec fn fills(sample: Sample, order: Order) -> Bool {
  sample.cause() == order.cause
    and (order.may_look_alike or order.cause is none or is_unmistakable(sample))
}

data Style { pattern: Pattern, dye: Dye }

fn choose_styles(level: Level, count: Size, edit rng: Rng) -> List<Style> {
  claim result.size == count

  var patterns = Pattern.all.filter(pattern => pattern.from_level <= level)
  var dyes = Dye.all.map(dye => dye)
  rng.shuffle(edit patterns)
  rng.shuffle(edit dyes)
  List.filled_by(count, at => Style {
    pattern: patterns[at % patterns.size],
    dye: dyes[at % dyes.size],
  })
}
