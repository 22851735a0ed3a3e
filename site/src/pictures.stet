// The pictures of the causes: which fault is woven for each, and which part of the cloth is shown.
// A verdict weaves her answer with the same fault. Judging depends on none of this.
import ./loom { Cause, Crossing, Draft, Fault, Shaft, are_alike }
import ./patterns { Pattern }
import ./sample { Sample }
import ./verdict { Diagnosis, can_mean, is_explained }

// `cloth` is flawless, and is woven with `fault`.
pub data Picture { cloth: Sample, fault: Fault, ends: Threads, picks: Threads }

// Her diagnosis of this cause, woven around her mark. A right one takes the sample's own break or
// shaft, and so would tell her that it's right. A blind picture is woven without looking at those.
pub fn picture_at(sample: Sample, mark: Crossing, cause: Cause, is_blind: Bool) -> Picture {
  claim result.fault.cause() == cause and result.fault.runs_through(mark)
  claim sample.draft.allows(result.fault)
  claim result.cloth.draft == sample.draft and result.cloth.pattern == sample.pattern
  claim result.cloth.dye == sample.dye and result.cloth.grade == sample.grade
  claim if not is_blind or sample.fault is none {
    result.fault == woven(Diagnosis { cause, mark }, sample)
  }

  // Unless it's her right diagnosis in a roll, a misdrawn end looks like one if any shaft would.
  claim if cause == :misdraw
      and mark.end < sample.draft.ends()
      and (is_blind
        or sample.fault is none
        or not is_explained(sample, Diagnosis { cause, mark })) {
    every shaft: Shaft {
      if shaft < sample.draft.shafts
          and looks_misdrawn(sample.draft, Fault.misdraw(mark.end, shaft), mark.end, result.picks) {
        looks_misdrawn(sample.draft, result.fault, mark.end, result.picks)
      }
    }
  }

  claim is_around(result.ends, mark.end, 9, sample.draft.ends())
  claim is_around(result.picks, mark.pick, 7, sample.draft.picks())

  diagnosis = Diagnosis { cause, mark }
  fault = if is_blind { example_of(diagnosis, sample.draft) } else { woven(diagnosis, sample) }
  cut(sample.without_fault(), fault, mark)
}

// Whatever fault a sample has, or none, its blind pictures are the same.
pub proof fn a_blind_picture_tells_nothing(
  one: Sample,
  other: Sample,
  mark: Crossing,
  cause: Cause,
) {
  require one.pattern == other.pattern and one.dye == other.dye and one.grade == other.grade
  require one.draft == other.draft
  claim picture_at(one, mark, cause, true) == picture_at(other, mark, cause, true)
}

// She's never shown the sample's own flaw as the work of a thread that she hasn't marked.
pub proof fn only_the_marked_thread_is_flawed(
  sample: Sample,
  mark: Crossing,
  cause: Cause,
  is_blind: Bool,
  at: Crossing,
) {
  require at.end < sample.draft.ends() and at.pick < sample.draft.picks()
  require if cause == :missed_pick { at.pick != mark.pick } else { at.end != mark.end }

  spec picture = picture_at(sample, mark, cause, is_blind)
  claim picture.cloth.draft.face(picture.fault, at.end, at.pick)
    == sample.draft.face(none, at.end, at.pick)
}

const twill = Sample.flawless(:twill, :indigo, 1, Pattern.twill.border(1))

table twill_fault(cause: Cause) -> Fault {
  :broken_end  => :broken_end(12, 0)
  :missed_pick => :missed_pick(7)
  :misdraw     => :misdraw(12, 2)
}

// With no mark, and on the practice loom, each cause is pictured in this twill.
pub fn twill_picture(cause: Cause) -> Picture {
  cut(twill, twill_fault(cause), Crossing { end: 12, pick: 7 })
}

// ---- Which fault is woven

// A diagnosis doesn't say at which pick an end broke, or which shaft it's on. A right one is woven
// with the fault that matches the sample, and any other with an example.
pub fn woven(diagnosis: Diagnosis, sample: Sample) -> Fault {
  claim can_mean(diagnosis, sample.draft, result)
  claim if sample.fault is not none {
    are_alike(sample.draft, result, sample.fault) == is_explained(sample, diagnosis)
  }

  // She sees what her diagnosis would have done, unless no such fault could be seen there.
  claim every fault in diagnosis.meanings(sample.draft) {
    are_alike(sample.draft, fault, none) or not are_alike(sample.draft, result, none)
  }

  if sample.fault is not none and diagnosis.explanation(sample) is some(fault) { return fault }
  example_of(diagnosis, sample.draft)
}

// The first fault that the diagnosis could mean and that shows, if any does. That isn't enough for
// a misdrawn end, which might only show outside the picture, or look broken.
fn example_of(diagnosis: Diagnosis, draft: Draft) -> Fault {
  if diagnosis.cause == :misdraw and shaft_that_shows(draft, diagnosis.mark) is some(shaft) {
    return :misdraw(diagnosis.mark.end, shaft)
  }

  meanings = diagnosis.meanings(draft)
  meanings.first_where(fault => draft.shows(fault)) else meanings[0]
}

// In these picks the end has a changed crossing, and still comes up, as a broken one wouldn't.
spec fn looks_misdrawn(draft: Draft, fault: Fault, end: Size, picks: Threads) -> Bool {
  (any pick in picks.first..picks.first + picks.count {
    draft.face(fault, end, pick) != draft.face(none, end, pick)
  })
    and any pick in picks.first..picks.first + picks.count { draft.face(fault, end, pick) == :warp }
}

// The first shaft on which the marked end would look misdrawn, in the picks that are pictured.
fn shaft_that_shows(draft: Draft, mark: Crossing) -> Shaft? {
  spec pictured = picks_around(draft, mark)
  claim match result {
    some(shaft) => shaft < draft.shafts
      and mark.end < draft.ends()
      and looks_misdrawn(draft, Fault.misdraw(mark.end, shaft), mark.end, pictured)
    none => mark.end >= draft.ends() or every shaft in 0..draft.shafts {
      not looks_misdrawn(draft, Fault.misdraw(mark.end, shaft), mark.end, pictured)
    }
  }

  own = try draft.threading.get(mark.end)
  picks = picks_around(draft, mark)
  for shaft in 0..draft.shafts {
    var rises = false, differs = false
    for pick in picks.first..picks.first + picks.count {
      if draft.is_lifted(shaft, pick) { rises = true }
      if draft.is_lifted(shaft, pick) != draft.is_lifted(own, pick) { differs = true }
    }

    if rises and differs { return shaft }
  }

  none
}

// ---- Which part is shown

const ends_shown = 9
const picks_shown = 7

pub data Threads { first: Size, count: Size }

fn cut(cloth: Sample, fault: Fault, middle: Crossing) -> Picture {
  Picture {
    cloth,
    fault,
    ends: ends_around(cloth.draft, middle),
    picks: picks_around(cloth.draft, middle),
  }
}

fn ends_around(draft: Draft, mark: Crossing) -> Threads {
  threads_around(mark.end, ends_shown, draft.ends())
}

fn picks_around(draft: Draft, mark: Crossing) -> Threads {
  threads_around(mark.pick, picks_shown, draft.picks())
}

// They shift inward at an edge of the cloth, which has `threads` in all.
fn threads_around(middle: Size, wanted: Size, threads: Size) -> Threads {
  count = min(wanted, threads)
  Threads { first: (middle - count / 2).clamp(0, threads - count), count }
}

// They're all on the cloth, and take in the marked one. That's in the middle, unless the cloth ends
// on the side that has fewer.
spec fn is_around(shown: Threads, marked: Size, wanted: Size, threads: Size) -> Bool {
  (before, after) = (marked - shown.first, shown.first + shown.count - 1 - marked)
  shown.count == min(wanted, threads)
    and shown.first + shown.count <= threads
    and (marked >= threads or (before >= 0 and after >= 0))
    and (before >= after or shown.first == 0)
    and (after >= before or shown.first + shown.count == threads)
}
