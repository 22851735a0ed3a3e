import ./fixtures { reject, rows_of, sample_of, twill, twill_with_resting_shaft }

test "a flawless sample is passed, or is a false alarm" {
  sample = sample_of(twill(), none)
  expect judge(sample, :pass) == :passed
  expect judge(sample, reject(:misdraw, 1, 1)) == :false_alarm(:misdraw)
  expect possible_causes(sample).is_empty()
}

test "a fault needs both its thread and its cause" {
  sample = sample_of(twill(), Fault.broken_end(1, 1))
  expect judge(sample, reject(:broken_end, 1, each(0..4))) == :caught(:broken_end)
  expect judge(sample, reject(:broken_end, 2, 1)) == :wrong_thread(:broken_end)
  expect judge(sample, reject(:missed_pick, 1, 1)) == :wrong_cause(:broken_end, :missed_pick)
  expect judge(sample, :pass) == :missed(:broken_end)
}

test "a broken end can be called misdrawn only on a loom with a resting shaft" {
  fault = Fault.broken_end(2, 0)
  answer = reject(:misdraw, 2, 3)
  expect judge(sample_of(twill(), fault), answer) == :wrong_cause(:broken_end, :misdraw)
  expect judge(sample_of(twill_with_resting_shaft(), fault), answer) == :caught(:broken_end)
}

test "one changed crossing can be a missed pick or a misdraw" {
  draft = Draft { shafts: 3, threading: [0, 1], lifts: [0b101, 0b110] }
  sample = sample_of(draft, Fault.missed_pick(0))
  expect possible_causes(sample) == [:missed_pick, :misdraw]
  expect judge(sample, reject(:misdraw, 1, 1)) == :caught(:missed_pick)
}

// Every fault that fits a draft of three ends, three picks and three shafts.
fn small_faults() -> List<Fault> {
  var faults = List<Fault>()
  for thread in 0..3 {
    faults.push(:missed_pick(thread))
    for other in 0..3 {
      faults.extend([:broken_end(thread, other), :misdraw(thread, other)])
    }
  }

  faults
}

type Third = Int where 0 <= it < 3

test "the judge agrees with weaving every fault" (
  threading: [Third; 3],
  lifts: [u8; 3],
  cause: Cause,
  end: Third,
  pick: Third,
) {
  draft = Draft { shafts: 3, threading: threading.map(shaft => shaft), lifts }
  for planted in small_faults() {
    if rows_of(draft, planted) == rows_of(draft, none) { continue }
    alike = small_faults()
      .filter(fault => fault.cause() == cause and rows_of(draft, fault) == rows_of(draft, planted))
    expected: Outcome = if alike.any(fault => fault.runs_through(Crossing { end, pick })) {
      :caught(planted.cause())
    } else if alike.is_empty() {
      :wrong_cause(planted.cause(), cause)
    } else {
      :wrong_thread(planted.cause())
    }

    expect judge(sample_of(draft, planted), reject(cause, end, pick)) == expected
  }
}
