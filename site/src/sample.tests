import random
import ./fixtures { rows_of, twill }

test "every pattern can show every cause in every grade" {
  var rng = random.new(1)
  cause = each(Cause.all)
  sample = weave(each(Pattern.all), :indigo, each(1..=7), cause, edit rng)
  expect sample.cause() == cause
  expect rows_of(sample.draft, sample.fault) != rows_of(sample.draft, none)
}

test "faults are planted all over the cloth" {
  var rng = random.new(2)
  cause = each(Cause.all)
  faults = List.filled_by(300, _ => weave(:twill, :indigo, 1, cause, edit rng).fault)
  for corner in [Crossing { end: 0, pick: 0 }, Crossing { end: 24, pick: 14 }] {
    expect faults.any(fault => fault?.runs_through(corner) == true)
  }
}

test "a saved sample whose fault can't be seen is refused" {
  sample = Sample {
    pattern: :twill,
    dye: :indigo,
    grade: 1,
    draft: twill(),
    fault: Fault.broken_end(1, 0),
  }

  saved = json.encode(sample)
  expect json.try_decode<Sample>(saved) == sample
  expect json.try_decode<Sample>(saved.replace(`"broken_end":[1,0]`, `"broken_end":[1,2]`)) is none
}

test "a fault that changes nothing, or needs a shaft that isn't there, can't be planted" {
  flawless = Sample.flawless(:twill, :indigo, 1, twill())
  expect flawless.with_fault(:broken_end(1, 2)) is none
  expect flawless.with_fault(:misdraw(1, 4)) is none
  expect flawless.with_fault(:misdraw(1, 3)) is not none
}
