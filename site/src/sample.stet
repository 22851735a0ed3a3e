// A piece of border to inspect, and the fault that it has, if any.
import json { Json }
import ./dyes { Dye }
import ./grades { Grade, ends_in, picks_in }
import ./loom { Cause, Draft, Fault }
import ./patterns { Pattern }

// A sample keeps its own draft, so a saved one stays the same if the pattern book changes.
pub type Sample {
  pub readonly pattern: Pattern,
  pub readonly dye: Dye,
  pub readonly grade: Grade,
  pub readonly draft: Draft,
  pub readonly fault: Fault?,
}
  claim if @fault is some(fault) { @draft.allows(fault) and @draft.shows(fault) }

pub Sample is Json

pub proof fn every_fault_changes_a_crossing(sample: Sample) {
  require sample.fault is not none
  claim any pick in 0..sample.draft.picks() {
    any end in 0..sample.draft.ends() {
      sample.draft.face(sample.fault, end, pick) != sample.draft.face(none, end, pick)
    }
  }
}

pub fn Sample.flawless(pattern: Pattern, dye: Dye, grade: Grade, draft: Draft) -> Sample {
  Sample { pattern, dye, grade, draft, fault: none }
}

pub fn Sample.without_fault(self) -> Sample { Sample { ..self, fault: none } }

// Some faults leave no trace, such as a break below an end's last rise, and those give none.
pub fn Sample.with_fault(self, fault: Fault) -> Sample? {
  if not (@draft.allows(fault) and @draft.shows(fault)) { return none }
  Sample { ..self, fault }
}

pub fn Sample.cause(self) -> Cause? { @fault?.cause() }

// Whether its draft really has the threads of its grade. That isn't a claim of the type, since a
// saved sample has to stay readable if the grades change.
pub spec fn is_true_to_grade(sample: Sample) -> Bool {
  sample.draft.ends() == ends_in(sample.grade) and sample.draft.picks() == picks_in(sample.grade)
}
