// Small drafts that can be worked out by hand, a way to write cloth as text, and a measure of
// contrast.
import ./dyes { Rgb }
import ./grades { Grade }
import ./loom { Cause, Crossing, Draft, Fault }
import ./sample { Sample }
import ./verdict { Answer, Diagnosis }

// A 2/2 twill on four shafts, which weaves this. `|` is warp on top, and `-` is weft.
//
//     ||--||
//     -||--|
//     --||--
//     |--||-
pub fn twill() -> Draft {
  Draft { shafts: 4, threading: [0, 1, 2, 3, 0, 1], lifts: [0b0011, 0b0110, 0b1100, 0b1001] }
}

// The same cloth, on a loom whose fifth shaft never rises.
pub fn twill_with_resting_shaft() -> Draft { Draft { ..twill(), shafts: 5 } }

pub fn rows_of(draft: Draft, fault: Fault?) -> List<Text> {
  List.filled_by(draft.picks(), pick => {
    List
      .filled_by(draft.ends(), end => if draft.face(fault, end, pick) == :warp { "|" } else { "-" })
      .join("")
  })
}

pub fn sample_of(draft: Draft, fault: Fault?, grade: Grade = 1) -> Sample {
  flawless = Sample.flawless(:twill, :indigo, grade, draft)
  flawless.with_fault(fault else return flawless) else panic("that fault can't be seen")
}

pub fn reject(cause: Cause, end: Size, pick: Size) -> Answer {
  :reject(Diagnosis { cause, mark: Crossing { end, pick } })
}

pub fn right_answer(sample: Sample) -> Answer {
  match sample.fault {
    none => :pass
    some(:broken_end(end, _)) => reject(:broken_end, end, 0)
    some(:missed_pick(pick)) => reject(:missed_pick, 0, pick)
    some(:misdraw(end, _)) => reject(:misdraw, end, 0)
  }
}

pub fn another_thread(sample: Sample) -> Answer {
  match sample.fault {
    none => reject(:misdraw, 0, 0)
    some(:broken_end(end, _)) => reject(:broken_end, (end + 1) % sample.draft.ends(), 0)
    some(:missed_pick(pick)) => reject(:missed_pick, 0, (pick + 1) % sample.draft.picks())
    some(:misdraw(end, _)) => reject(:misdraw, (end + 1) % sample.draft.ends(), 0)
  }
}

// This is WCAG's measure, where 1 means that two colors are equally light.
pub fn contrast(light: Rgb, dark: Rgb) -> F64 {
  (luminance(light) + 0.05) / (luminance(dark) + 0.05)
}

fn luminance(color: Rgb) -> F64 {
  0.2126 * linear(color.red) + 0.7152 * linear(color.green) + 0.0722 * linear(color.blue)
}

fn linear(channel: Int) -> F64 { ((F64(channel) / 255.0 + 0.055) / 1.055).pow(2.4) }
