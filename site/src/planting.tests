import random
import ./fixtures { rows_of }
import ./loom { Crossing }

test "every pattern can show every cause in every grade" {
  var rng = random.new(1)
  cause = each(Cause.all)
  sample = weave(each(Pattern.all), :indigo, each(1..=7), cause, edit rng)
  expect sample.cause() == cause
  expect rows_of(sample.draft, sample.fault) != rows_of(sample.draft, none)
}

test "faults are planted all over the cloth" {
  var rng = random.new(2)
  cause = each(Cause.all)
  faults = List.filled_by(300, _ => weave(:twill, :indigo, 1, cause, edit rng).fault)
  for corner in [Crossing { end: 0, pick: 0 }, Crossing { end: 24, pick: 14 }] {
    expect faults.any(fault => fault?.runs_through(corner) == true)
  }
}
