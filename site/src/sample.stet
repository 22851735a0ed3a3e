// A piece of border to inspect, and how a fault is planted in it.
import json { Json }
import random { Rng }
import ./dyes { Dye }
import ./grades { Grade, ends_in, picks_in }
import ./loom { Cause, Crossing, Draft, Fault }
import ./patterns { Pattern }

// A sample keeps its own draft, so a saved one stays the same if the pattern book changes.
pub type Sample {
  pub readonly pattern: Pattern,
  pub readonly dye: Dye,
  pub readonly grade: Grade,
  pub readonly draft: Draft,
  pub readonly fault: Fault?,
}
  claim if @fault is some(fault) { @draft.allows(fault) and @draft.shows(fault) }

pub Sample is Json

pub proof fn every_fault_changes_a_crossing(sample: Sample) {
  require sample.fault is not none
  claim any pick in 0..sample.draft.picks() {
    any end in 0..sample.draft.ends() {
      sample.draft.face(sample.fault, end, pick) != sample.draft.face(none, end, pick)
    }
  }
}

pub fn Sample.flawless(pattern: Pattern, dye: Dye, grade: Grade, draft: Draft) -> Sample {
  Sample { pattern, dye, grade, draft, fault: none }
}

// Some faults leave no trace, such as a break below an end's last rise, and those give none.
pub fn Sample.with_fault(self, fault: Fault) -> Sample? {
  if not (@draft.allows(fault) and @draft.shows(fault)) { return none }
  Sample { ..self, fault }
}

pub fn Sample.cause(self) -> Cause? { @fault?.cause() }

// Whether its draft really has the threads of its grade. That isn't a claim of the type, since a
// saved sample has to stay readable if the grades change.
pub spec fn is_true_to_grade(sample: Sample) -> Bool {
  sample.draft.ends() == ends_in(sample.grade) and sample.draft.picks() == picks_in(sample.grade)
}

// Weaves a sample with a fault of this cause, or a flawless one if there's no cause.
pub fn weave(pattern: Pattern, dye: Dye, grade: Grade, cause: Cause?, edit rng: Rng) -> Sample {
  claim result.cause() == cause and result.grade == grade
  claim result.pattern == pattern and result.dye == dye and result.draft == pattern.border(grade)
  claim result.draft.ends() == ends_in(grade) and result.draft.picks() == picks_in(grade)

  flawless = Sample.flawless(pattern, dye, grade, pattern.border(grade))
  var faults = plantable(flawless.draft, cause else return flawless)
  rng.shuffle(edit faults)
  for fault in faults {
    if flawless.with_fault(fault) is some(sample) { return sample }
  }

  panic("every border in the pattern book can show every cause")
}

// An end only breaks in the top half, so that there's a run of it to see.
fn plantable(draft: Draft, cause: Cause) -> List<Fault> {
  claim every fault in result { fault.cause() == cause }

  var faults = List<Fault>()
  match cause {
    :missed_pick => for pick in 0..draft.picks() { faults.push(:missed_pick(pick)) }
    :broken_end => for end in 0..draft.ends() {
      for quarter in 0..=2 { faults.push(:broken_end(end, draft.picks() * quarter / 4)) }
    }
    :misdraw => for end in 0..draft.ends() {
      for shaft in 0..draft.shafts { faults.push(:misdraw(end, shaft)) }
    }
  }

  faults
}
