// Judges an answer by weaving it. A diagnosis is right if it gives the sample's own cloth, whatever
// was really planted.
import json { Json }
import ./loom { Cause, Crossing, Draft, Fault, are_alike }
import ./sample { Sample }

// The mark picks out a thread: its end for a broken or a misdrawn end, and otherwise its pick.
pub data Diagnosis { cause: Cause, mark: Crossing }

pub type Answer = pass | reject(Diagnosis)

pub type Outcome =
  | passed
  | false_alarm(named: Cause)
  | caught(planted: Cause)
  | wrong_thread(planted: Cause)
  | wrong_cause(planted: Cause, named: Cause)
  | missed(planted: Cause)

pub Answer is Json
pub Outcome is Json

// Whether this diagnosis would tell the fixer something else. Its place along the thread doesn't.
pub fn Answer.is_changed_by(self, diagnosis: Diagnosis) -> Bool {
  :reject(given) = self else return true
  given.cause != diagnosis.cause or given.thread() != diagnosis.thread()
}

fn Diagnosis.thread(self) -> Size {
  if @cause == :missed_pick { @mark.pick } else { @mark.end }
}

pub fn Outcome.is_right(self) -> Bool { self is :passed | :caught(_) }

pub fn Outcome.brings_back(self, cause: Cause) -> Bool {
  match self {
    :missed(planted) | :wrong_thread(planted) => cause == planted
    :wrong_cause(planted, named) => cause == planted or cause == named
    :passed | :false_alarm(_) | :caught(_) => false
  }
}

pub spec fn can_mean(diagnosis: Diagnosis, draft: Draft, fault: Fault) -> Bool {
  fault.cause() == diagnosis.cause and fault.runs_through(diagnosis.mark) and draft.allows(fault)
}

// Whether some fault of the named cause, on the marked thread, would weave exactly this sample.
pub spec fn is_explained(sample: Sample, diagnosis: Diagnosis) -> Bool {
  any fault: Fault {
    can_mean(diagnosis, sample.draft, fault) and are_alike(sample.draft, fault, sample.fault)
  }
}

// The faults that a diagnosis could mean, since it doesn't say at which pick or on which shaft.
pub fn Diagnosis.meanings(self, draft: Draft) -> List<Fault> {
  match @cause {
    :broken_end => List.filled_by(draft.picks(), pick => Fault.broken_end(@mark.end, pick))
    :missed_pick => [Fault.missed_pick(@mark.pick)]
    :misdraw => List.filled_by(draft.shafts, shaft => Fault.misdraw(@mark.end, shaft))
  }
}

// A break below the cloth's last pick isn't listed, but it changes nothing.
proof fn no_meaning_is_left_out(diagnosis: Diagnosis, draft: Draft, fault: Fault) {
  claim if can_mean(diagnosis, draft, fault) {
    diagnosis.meanings(draft).has(fault) or are_alike(draft, fault, none)
  }

  if not can_mean(diagnosis, draft, fault) { return }
  match fault {
    :broken_end(_, pick) if pick < draft.picks() => prove diagnosis.meanings(draft)[pick] == fault
    :misdraw(_, shaft) if shaft < draft.shafts => prove diagnosis.meanings(draft)[shaft] == fault
    else => {}
  }
}

// A fault that the diagnosis could mean, and that weaves exactly this flawed sample.
pub fn Diagnosis.explanation(self, sample: Sample) -> Fault? {
  require sample.fault is not none
  claim match result {
    some(fault) =>
      can_mean(self, sample.draft, fault) and are_alike(sample.draft, fault, sample.fault)
    none => not is_explained(sample, self)
  }

  for fault in @meanings(sample.draft) {
    if sample.draft.weaves_alike(fault, sample.fault) { return fault }
  }

  prove every fault: Fault {
    not (can_mean(self, sample.draft, fault) and are_alike(sample.draft, fault, sample.fault))
  } by {
    no_meaning_is_left_out(self, sample.draft, fault)
  }

  none
}

fn Diagnosis.explains(self, sample: Sample) -> Bool {
  sample.fault is not none and @explanation(sample) is not none
}

// Every cause that could have woven this sample. There's none for a flawless one.
pub fn possible_causes(sample: Sample) -> List<Cause> {
  claim every cause: Cause {
    result.has(cause)
      == (sample.fault is not none
        and any mark: Crossing { is_explained(sample, Diagnosis { cause, mark }) })
  }

  // Any fault that weaves this cloth has to run through each crossing that has changed.
  mark = sample.draft.first_difference(sample.fault, none) else return []
  Cause.all.filter(cause => Diagnosis { cause, mark }.explains(sample))
}

// Whether no fault of any other cause could have woven this sample. Otherwise it's a look-alike.
pub spec fn is_unmistakable(sample: Sample) -> Bool {
  every fault: Fault {
    if sample.draft.allows(fault) and are_alike(sample.draft, fault, sample.fault) {
      sample.cause() == fault.cause()
    }
  }
}

pub fn is_unmistakable_as(sample: Sample, cause: Cause) -> Bool {
  claim result == (sample.cause() == cause and is_unmistakable(sample))

  sample.cause() == cause and possible_causes(sample).all(possible => possible == cause)
}

pub fn count_unmistakable(samples: [Sample], cause: Cause) -> Int {
  samples.count(sample => is_unmistakable_as(sample, cause))
}

pub fn judge(sample: Sample, answer: Answer) -> Outcome {
  claim (result is :passed) == (sample.fault is none and answer is :pass)
  claim (result is :false_alarm(_)) == (sample.fault is none and answer is :reject(_))
  claim (result is :missed(_)) == (sample.fault is not none and answer is :pass)
  claim if result is :false_alarm(named) {
    answer is :reject(diagnosis) and diagnosis.cause == named
  }

  claim if result is :missed(planted) | :wrong_thread(planted) { sample.cause() == planted }
  claim if answer is :pass { result.is_right() == (sample.fault is none) }
  claim if answer is :reject(_) and sample.fault is none { not result.is_right() }
  claim if answer is :reject(diagnosis) and sample.cause() is some(planted) {
    (result == :caught(planted)) == is_explained(sample, diagnosis)
      and result.is_right() == is_explained(sample, diagnosis)
      and (result == :wrong_cause(planted, diagnosis.cause))
        == not possible_causes(sample).has(diagnosis.cause)
  }

  match (sample.cause(), answer) {
    (none, :pass) => :passed
    (none, :reject(diagnosis)) => :false_alarm(diagnosis.cause)
    (some(planted), :pass) => :missed(planted)
    (some(planted), :reject(diagnosis)) => {
      if diagnosis.explains(sample) { return :caught(planted) }
      if possible_causes(sample).has(diagnosis.cause) { return :wrong_thread(planted) }
      :wrong_cause(planted, diagnosis.cause)
    }
  }
}

// She's never marked wrong for the truth, and never marked right for a thread that has no flaw.
pub proof fn judging_is_fair(sample: Sample, diagnosis: Diagnosis, end: Size, pick: Size) {
  require end < sample.draft.ends() and pick < sample.draft.picks()
  claim if sample.fault is some(fault)
      and fault.cause() == diagnosis.cause
      and fault.runs_through(diagnosis.mark) {
    judge(sample, :reject(diagnosis)).is_right()
  }

  claim if judge(sample, :reject(diagnosis)).is_right()
      and sample.draft.face(sample.fault, end, pick) != sample.draft.face(none, end, pick) {
    if diagnosis.cause == :missed_pick {
      diagnosis.mark.pick == pick
    } else {
      diagnosis.mark.end == end
    }
  }
}

// A ticket that doesn't count as a change would be judged just as her saved answer is.
pub proof fn no_change_is_overlooked(sample: Sample, saved: Answer, ticket: Diagnosis) {
  require not saved.is_changed_by(ticket)
  claim judge(sample, saved) == judge(sample, :reject(ticket))
}
