import random
import ./fixtures { rows_of }
import ./loom { Crossing }
import ./verdict { possible_causes }

test "every pattern can show every cause in every grade" {
  var rng = random.new(1)
  cause = each(Cause.all)
  sample = weave(each(Pattern.all), :indigo, each(1..=7), cause, edit rng)
  expect sample.cause() == cause
  expect rows_of(sample.draft, sample.fault) != rows_of(sample.draft, none)
}

// Planting tries every fault before it gives up, so one seed stands for them all.
test "every pattern can show every cause in every grade, with no other possible" {
  var rng = random.new(1)
  cause = each(Cause.all)
  sample = weave(each(Pattern.all), :indigo, each(1..=7), cause, edit rng, may_look_alike: false)
  expect possible_causes(sample) == [cause]
}

test "faults are planted all over the cloth" {
  var rng = random.new(2)
  cause = each(Cause.all)
  may_look_alike = each(true, false)
  faults = List.filled_by(
    300,
    _ => weave(:twill, :indigo, 1, cause, edit rng, may_look_alike: may_look_alike).fault,
  )
  for corner in [Crossing { end: 0, pick: 0 }, Crossing { end: 24, pick: 14 }] {
    expect faults.any(fault => fault?.runs_through(corner) == true)
  }
}
