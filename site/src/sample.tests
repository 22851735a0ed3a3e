import ./fixtures { twill }

test "a saved sample whose fault can't be seen is refused" {
  sample = Sample {
    pattern: :twill,
    dye: :indigo,
    grade: 1,
    draft: twill(),
    fault: Fault.broken_end(1, 0),
  }

  saved = json.encode(sample)
  expect json.try_decode<Sample>(saved) == sample
  expect json.try_decode<Sample>(saved.replace(`"broken_end":[1,0]`, `"broken_end":[1,2]`)) is none
}

test "a fault that changes nothing, or needs a shaft that isn't there, can't be planted" {
  flawless = Sample.flawless(:twill, :indigo, 1, twill())
  expect flawless.with_fault(:broken_end(1, 2)) is none
  expect flawless.with_fault(:misdraw(1, 4)) is none
  expect flawless.with_fault(:misdraw(1, 3)) is not none
}
