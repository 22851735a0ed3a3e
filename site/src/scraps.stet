// The scrap of cloth that pictures a cause: what's woven, and which part of it is shown.
import ./loom { Cause, Crossing, Fault, Shaft }
import ./marks { Threads, ends_around, picks_around }
import ./patterns { Pattern }
import ./sample { Sample }
import ./verdict { Diagnosis, is_explained, looks_misdrawn }

// `cloth` is flawless, and is woven with `fault`.
pub data Scrap { cloth: Sample, fault: Fault, ends: Threads, picks: Threads }

// Her diagnosis of this cause, woven around her mark. A right one takes the sample's own break or
// shaft, and so would tell her that it's right. A blind scrap is woven without looking at those.
pub fn scrap_at(sample: Sample, mark: Crossing, cause: Cause, is_blind: Bool) -> Scrap {
  claim result.fault.cause() == cause and result.fault.runs_through(mark)
  claim sample.draft.allows(result.fault)
  claim result.cloth.draft == sample.draft and result.cloth.pattern == sample.pattern
  claim result.cloth.dye == sample.dye and result.cloth.grade == sample.grade
  claim if not is_blind or sample.fault is none {
    result.fault == Diagnosis { cause, mark }.woven(sample)
  }

  // Unless it's her right diagnosis in a roll, a misdrawn end looks like one if any shaft would.
  claim if cause == :misdraw
      and mark.end < sample.draft.ends()
      and (is_blind
        or sample.fault is none
        or not is_explained(sample, Diagnosis { cause, mark })) {
    every shaft: Shaft {
      if shaft < sample.draft.shafts
          and looks_misdrawn(sample.draft, Fault.misdraw(mark.end, shaft), mark.end, result.picks) {
        looks_misdrawn(sample.draft, result.fault, mark.end, result.picks)
      }
    }
  }

  claim is_around(result.ends, mark.end, 9, sample.draft.ends())
  claim is_around(result.picks, mark.pick, 7, sample.draft.picks())

  cloth = sample.without_fault()
  cut(cloth, Diagnosis { cause, mark }.woven(if is_blind { cloth } else { sample }), mark)
}

// They're all on the cloth, and take in the marked one. That's in the middle, unless the cloth ends
// on the side that has fewer.
spec fn is_around(shown: Threads, marked: Size, wanted: Size, threads: Size) -> Bool {
  (before, after) = (marked - shown.first, shown.first + shown.count - 1 - marked)
  shown.count == min(wanted, threads)
    and shown.first + shown.count <= threads
    and (marked >= threads or (before >= 0 and after >= 0))
    and (before >= after or shown.first == 0)
    and (after >= before or shown.first + shown.count == threads)
}

// Whatever fault a sample has, or none, its blind scraps are the same.
pub proof fn a_blind_scrap_tells_nothing(one: Sample, other: Sample, mark: Crossing, cause: Cause) {
  require one.pattern == other.pattern and one.dye == other.dye and one.grade == other.grade
  require one.draft == other.draft
  claim scrap_at(one, mark, cause, true) == scrap_at(other, mark, cause, true)
}

// She's never shown the sample's own flaw as the work of a thread that she hasn't marked.
pub proof fn only_the_marked_thread_is_flawed(
  sample: Sample,
  mark: Crossing,
  cause: Cause,
  is_blind: Bool,
  at: Crossing,
) {
  require at.end < sample.draft.ends() and at.pick < sample.draft.picks()
  require if cause == :missed_pick { at.pick != mark.pick } else { at.end != mark.end }

  spec scrap = scrap_at(sample, mark, cause, is_blind)
  claim scrap.cloth.draft.face(scrap.fault, at.end, at.pick)
    == sample.draft.face(none, at.end, at.pick)
}

const twill = Sample.flawless(:twill, :indigo, 1, Pattern.twill.border(1))

table example(cause: Cause) -> Fault {
  :broken_end  => :broken_end(12, 0)
  :missed_pick => :missed_pick(7)
  :misdraw     => :misdraw(12, 2)
}

pub fn twill_scrap(cause: Cause) -> Scrap {
  cut(twill, example(cause), Crossing { end: 12, pick: 7 })
}

fn cut(cloth: Sample, fault: Fault, middle: Crossing) -> Scrap {
  Scrap {
    cloth,
    fault,
    ends: ends_around(cloth.draft, middle),
    picks: picks_around(cloth.draft, middle),
  }
}
