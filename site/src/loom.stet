// How a loom turns a draft into cloth, and the three ways in which that goes wrong.
//
// The code uses the weaver's words. An *end* is a lengthwise (warp) thread, and a *pick* is a
// crosswise (weft) one. Each end is threaded on a *shaft*. For each pick the loom lifts some of its
// shafts, and their ends pass over that pick. Ends count from the left and picks from the top.
import json { Json }

pub const most_shafts = 8

pub type Shaft = Int where 0 <= it < most_shafts
pub type ShaftCount = Int where 2 <= it <= most_shafts

// `threading` has each end's shaft, and `lifts` has a bit for each shaft that rises for each pick.
pub data Draft { shafts: ShaftCount, threading: List<Shaft>, lifts: List<u8> }
  where threading.size > 0 and lifts.size > 0

pub data Crossing { end: Size, pick: Size }

// The thread that's on top at a crossing, which is all that anyone can see of it.
pub type Face = warp | weft

pub type Cause = broken_end | missed_pick | misdraw

// A broken end is missing from the pick where it snapped to the bottom of the cloth. A misdrawn end
// is threaded on the wrong shaft.
pub type Fault =
  | broken_end(end: Size, from_pick: Size)
  | missed_pick(pick: Size)
  | misdraw(end: Size, shaft: Shaft)

pub Draft is Json
pub Crossing is Json
pub Cause is Json
pub Fault is Json

pub fn Fault.cause(self) -> Cause {
  match self {
    :broken_end(_, _) => :broken_end
    :missed_pick(_) => :missed_pick
    :misdraw(_, _) => :misdraw
  }
}

// Whether the thread that has this fault is one of the two that meet at a crossing.
pub fn Fault.runs_through(self, crossing: Crossing) -> Bool {
  match self {
    :broken_end(end, _) | :misdraw(end, _) => end == crossing.end
    :missed_pick(pick) => pick == crossing.pick
  }
}

pub fn Draft.ends(self) -> Size { @threading.size }
pub fn Draft.picks(self) -> Size { @lifts.size }

pub fn Draft.is_lifted(self, shaft: Shaft, pick: Size) -> Bool {
  require pick < @picks()

  (@lifts[pick] >> shaft) & 1 == 1
}

// An end can't be threaded on a shaft that the loom doesn't have.
pub fn Draft.allows(self, fault: Fault) -> Bool {
  match fault {
    :misdraw(_, shaft) => shaft < @shafts
    else => true
  }
}

pub fn Draft.face(self, fault: Fault?, end: Size, pick: Size) -> Face {
  require end < @ends() and pick < @picks()

  var shaft = @threading[end]
  match fault {
    some(:broken_end(broken, from_pick)) if broken == end and pick >= from_pick => return :weft
    some(:missed_pick(missed)) if missed == pick => return :warp
    some(:misdraw(misdrawn, wrong_shaft)) if misdrawn == end => shaft = wrong_shaft
    else => {}
  }

  if @is_lifted(shaft, pick) { :warp } else { :weft }
}

pub proof fn a_fault_stays_on_its_thread(draft: Draft, fault: Fault, end: Size, pick: Size) {
  require end < draft.ends() and pick < draft.picks()
  claim fault.runs_through(Crossing { end, pick })
    or draft.face(fault, end, pick) == draft.face(none, end, pick)
}

// Every other proof rests on `Draft.face`, so this says what each fault does to its own thread.
pub proof fn each_fault_has_its_look(
  draft: Draft,
  end: Size,
  pick: Size,
  from: Size,
  shaft: Shaft,
) {
  require end < draft.ends() and pick < draft.picks()
  claim (draft.face(none, end, pick) == :warp) == draft.is_lifted(draft.threading[end], pick)
  claim draft.face(Fault.broken_end(end, from), end, pick)
    == if pick < from { draft.face(none, end, pick) } else { Face.weft }
  claim draft.face(Fault.missed_pick(pick), end, pick) == :warp
  claim (draft.face(Fault.misdraw(end, shaft), end, pick) == :warp) == draft.is_lifted(shaft, pick)
}

// Whether two faults, either of which may be none at all, weave the same cloth.
pub spec fn are_alike(draft: Draft, one: Fault?, other: Fault?) -> Bool {
  every pick in 0..draft.picks() {
    every end in 0..draft.ends() { draft.face(one, end, pick) == draft.face(other, end, pick) }
  }
}

// The crossings at which two weavings of the draft look different, row by row.
pub fn Draft.differences(self, one: Fault?, other: Fault?) -> List<Crossing> {
  claim every at: Crossing {
    result.has(at)
      == (at.end < @ends()
        and at.pick < @picks()
        and @face(one, at.end, at.pick) != @face(other, at.end, at.pick))
  }

  var found = List<Crossing>()
  for pick in 0..@picks() {
    for end in 0..@ends() {
      if @face(one, end, pick) != @face(other, end, pick) { found.push(Crossing { end, pick }) }
    }
  }

  found
}

pub fn Draft.first_difference(self, one: Fault?, other: Fault?) -> Crossing? {
  claim (result is none) == are_alike(self, one, other)
  claim if result is some(at) {
    at.end < @ends()
      and at.pick < @picks()
      and @face(one, at.end, at.pick) != @face(other, at.end, at.pick)
  }

  for pick in 0..@picks() {
    for end in 0..@ends() {
      if @face(one, end, pick) != @face(other, end, pick) { return Crossing { end, pick } }
    }
  }

  none
}

pub fn Draft.weaves_alike(self, one: Fault?, other: Fault?) -> Bool {
  @first_difference(one, other) is none
}

pub fn Draft.shows(self, fault: Fault) -> Bool { not @weaves_alike(fault, none) }
