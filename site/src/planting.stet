// Chooses a fault of a given cause, and plants it in a sample.
import random { Rng }
import ./dyes { Dye }
import ./grades { Grade, ends_in, picks_in }
import ./loom { Cause, Draft, Fault }
import ./patterns { Pattern }
import ./sample { Sample }
import ./verdict { is_unmistakable, is_unmistakable_as }

// Weaves a sample with a fault of this cause, or a flawless one if there's no cause.
pub fn weave(
  pattern: Pattern,
  dye: Dye,
  grade: Grade,
  cause: Cause?,
  edit rng: Rng,
  may_look_alike: Bool = true,
) -> Sample {
  claim result.cause() == cause and result.grade == grade
  claim result.pattern == pattern and result.dye == dye and result.draft == pattern.border(grade)
  claim result.draft.ends() == ends_in(grade) and result.draft.picks() == picks_in(grade)
  claim if cause is not none and not may_look_alike { is_unmistakable(result) }

  flawless = Sample.flawless(pattern, dye, grade, pattern.border(grade))
  planted = cause else return flawless
  var faults = plantable(flawless.draft, planted)
  rng.shuffle(edit faults)
  for fault in faults {
    sample = flawless.with_fault(fault) else continue
    if may_look_alike or is_unmistakable_as(sample, planted) { return sample }
  }

  panic("every border in the pattern book can show every cause, with no other possible")
}

// An end only breaks in the top half, so that there's a run of it to see.
fn plantable(draft: Draft, cause: Cause) -> List<Fault> {
  claim every fault in result { fault.cause() == cause }

  var faults = List<Fault>()
  match cause {
    :missed_pick => for pick in 0..draft.picks() { faults.push(:missed_pick(pick)) }
    :broken_end => for end in 0..draft.ends() {
      for quarter in 0..=2 { faults.push(:broken_end(end, draft.picks() * quarter / 4)) }
    }
    :misdraw => for end in 0..draft.ends() {
      for shaft in 0..draft.shafts { faults.push(:misdraw(end, shaft)) }
    }
  }

  faults
}
