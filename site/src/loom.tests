import ./fixtures { rows_of, twill, twill_with_resting_shaft }

test "an end is on top wherever its shaft is lifted" {
  expect rows_of(twill(), none) == ["||--||", "-||--|", "--||--", "|--||-"]
}

test "a broken end leaves only weft, from the break down" {
  expect rows_of(twill(), Fault.broken_end(1, 0)) == ["|---||", "--|--|", "--||--", "|--||-"]
  expect rows_of(twill(), Fault.broken_end(1, 1)) == ["||--||", "--|--|", "--||--", "|--||-"]
}

test "a missed pick leaves only warp, right across" {
  expect rows_of(twill(), Fault.missed_pick(2)) == ["||--||", "-||--|", "||||||", "|--||-"]
}

test "a misdrawn end follows its wrong shaft" {
  expect rows_of(twill(), Fault.misdraw(1, 3)) == ["|---||", "--|--|", "-|||--", "||-||-"]
}

test "some faults change nothing" {
  expect not twill().shows(:broken_end(1, 2))  // This end was already underneath from there down.
  expect not twill().shows(:misdraw(1, 1))
  expect not twill().shows(:missed_pick(4))
  expect twill().shows(:broken_end(1, 1))
}

test "an end on a resting shaft looks just like a broken one" {
  draft = twill_with_resting_shaft()
  expect draft.weaves_alike(Fault.misdraw(2, 4), Fault.broken_end(2, 0))
  expect draft.allows(:misdraw(2, 4)) and not twill().allows(:misdraw(2, 4))
}

test "the differences are listed row by row" {
  expect twill().differences(Fault.missed_pick(0), Fault.broken_end(0, 1))
    == [Crossing { end: 2, pick: 0 }, Crossing { end: 3, pick: 0 }, Crossing { end: 0, pick: 3 }]
}
