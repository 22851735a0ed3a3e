// Turns cloth into SVG paths. A float is a stretch where one thread stays on top, and each becomes
// one stroke. Only the faces are used, so faults that weave alike are drawn alike.
import ./loom { Draft, Face, Fault }
import ./patterns { is_binding }

// The width and height of a crossing in the drawing.
pub const cell = 10

// A stroke starts and stops this far inside its crossings, and its round cap covers the rest.
const inset = 3

pub data Floats { warp: Text = "", weft: Text = "", binding: Text = "" }

pub fn floats_of(draft: Draft, fault: Fault?) -> Floats {
  var floats = Floats {}
  for end in 0..draft.ends() {
    for run in runs(draft.picks(), pick => draft.face(fault, end, pick) == Face.warp) {
      floats.warp.add("M{middle(end)} {run.start()}v{run.length()}")
    }
  }

  for pick in 0..draft.picks() {
    edit path = if is_binding(pick, draft.picks()) { floats.binding } else { floats.weft }
    for run in runs(draft.ends(), end => draft.face(fault, end, pick) == Face.weft) {
      path.add("M{run.start()} {middle(pick)}h{run.length()}")
    }
  }

  floats
}

pub fn middle(thread: Int) -> Int { thread * cell + cell / 2 }

data Run { first: Int, crossings: Int }

fn Run.start(self) -> Int { @first * cell + inset }
fn Run.length(self) -> Int { @crossings * cell - 2 * inset }

fn runs(crossings: Size, is_on_top: fn(Size) -> Bool) -> List<Run> {
  var found = List<Run>(), first = 0
  for at in 0..=crossings {
    if at < crossings and is_on_top(at) { continue }
    if at > first { found.push(Run { first, crossings: at - first }) }
    first = at + 1
  }

  found
}

test "each float is one stroke" {
  draft = Draft { shafts: 2, threading: [0, 1, 1], lifts: [0b01, 0b01, 0b10, 0b01, 0b10] }
  expect floats_of(draft, none) == Floats {
    warp: "M5 3v14M5 33v4M15 23v4M15 43v4M25 23v4M25 43v4",
    weft: "M3 25h4",
    binding: "M13 5h14M13 15h14M13 35h14M3 45h4",
  }
}
