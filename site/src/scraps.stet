// The scrap of cloth that pictures a cause: what's woven, and which part of it is shown.
import ./loom { Cause, Crossing, Fault }
import ./patterns { Pattern }
import ./sample { Sample }
import ./verdict { Diagnosis }

const ends_shown = 9
const picks_shown = 7

pub data Threads { first: Size, count: Size }

// `cloth` is flawless, and is woven with `fault`.
pub data Scrap { cloth: Sample, fault: Fault, ends: Threads, picks: Threads }

// Her diagnosis of this cause, woven around her mark. A right one takes the sample's own break or
// shaft, and so would tell her that it's right. A blind scrap is woven without looking at those.
pub fn scrap_at(sample: Sample, mark: Crossing, cause: Cause, is_blind: Bool) -> Scrap {
  cloth = sample.without_fault()
  cut(cloth, Diagnosis { cause, mark }.woven(if is_blind { cloth } else { sample }), mark)
}

const twill = Sample.flawless(:twill, :indigo, 1, Pattern.twill.border(1))

table example(cause: Cause) -> Fault {
  :broken_end  => :broken_end(12, 0)
  :missed_pick => :missed_pick(7)
  :misdraw     => :misdraw(12, 2)
}

pub fn twill_scrap(cause: Cause) -> Scrap { cut(twill, example(cause), Crossing { end: 12, pick: 7 }) }

fn cut(cloth: Sample, fault: Fault, middle: Crossing) -> Scrap {
  Scrap {
    cloth,
    fault,
    ends: threads_around(middle.end, ends_shown, cloth.draft.ends()),
    picks: threads_around(middle.pick, picks_shown, cloth.draft.picks()),
  }
}

// They shift inward at an edge of the cloth, which has `threads` in all.
fn threads_around(middle: Size, wanted: Size, threads: Size) -> Threads {
  count = min(wanted, threads)
  Threads { first: (middle - count / 2).clamp(0, threads - count), count }
}
