// How often each outcome has happened, and the totals that are worked out from that.
import json { Json }
import ./loom { Cause }
import ./verdict { Outcome }

pub type Record { counts: Map<Outcome, Size> = Map() }

pub Record is Json

pub fn Record.new() -> Record { Record {} }

pub fn Record.of(outcomes: [Outcome]) -> Record {
  claim every counted: Outcome {
    result.times(counted) == outcomes.count(outcome => outcome == counted)
  }

  claim result.false_alarms() == outcomes.count(outcome => outcome is :false_alarm(_))
  claim result.misses() == outcomes.count(outcome => outcome is :missed(_))

  var record = Record()
  for outcome in outcomes { record.add(outcome) }
  record
}

pub fn Record.times(self, outcome: Outcome) -> Int { @counts.get(outcome) else 0 }

pub fn Record.add(edit self, outcome: Outcome) {
  claim every counted: Outcome {
    @times(counted) == old @times(counted) + (if counted == outcome { 1 } else { 0 })
  }

  // A false alarm is never counted as a miss, nor a miss as a false alarm.
  claim @false_alarms() == old @false_alarms() + (if outcome is :false_alarm(_) { 1 } else { 0 })
  claim @misses() == old @misses() + (if outcome is :missed(_) { 1 } else { 0 })

  @counts.get_or_insert(outcome, 0) += 1
}

fn for_each_cause(times: fn(Cause) -> Int) -> Int {
  times(:broken_end) + times(:missed_pick) + times(:misdraw)
}

pub fn Record.false_alarms(self) -> Int { for_each_cause(named => @times(:false_alarm(named))) }
pub fn Record.misses(self) -> Int { for_each_cause(planted => @times(:missed(planted))) }
pub fn Record.catches(self) -> Int { for_each_cause(planted => @times(:caught(planted))) }

pub fn Record.wrong_causes(self, planted: Cause) -> Int {
  for_each_cause(named => @times(:wrong_cause(planted, named)))
}

pub fn Record.samples_with(self, planted: Cause) -> Int {
  @times(:caught(planted))
    + @times(:wrong_thread(planted))
    + @wrong_causes(planted)
    + @times(:missed(planted))
}

pub fn Record.flawed_samples(self) -> Int { for_each_cause(planted => @samples_with(planted)) }
pub fn Record.flawless_samples(self) -> Int { @times(:passed) + @false_alarms() }

pub fn Record.is_empty(self) -> Bool { @flawed_samples() + @flawless_samples() == 0 }

// The faults that she rejected, but with the wrong thread or the wrong cause.
pub fn Record.misreadings(self) -> Int { @flawed_samples() - @catches() - @misses() }

test "each outcome goes into its own total" {
  var record = Record()
  for _ in 0..5 { record.add(:passed) }
  for cause in Cause.all { record.add(:false_alarm(cause)) }
  for _ in 0..4 { record.add(:caught(:misdraw)) }
  record.add(:missed(:missed_pick))
  record.add(:wrong_thread(:misdraw))
  record.add(:wrong_cause(:misdraw, :broken_end))

  expect (record.flawless_samples(), record.false_alarms()) == (8, 3)
  expect (record.flawed_samples(), record.catches(), record.misreadings(), record.misses())
    == (7, 4, 2, 1)
  expect Cause.all.map(cause => record.samples_with(cause)) == [0, 1, 6]
}
