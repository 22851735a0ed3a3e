// Where a mark goes when she points at the cloth, or moves it by a thread.
import ./loom { Crossing, Draft }

pub table Direction | ends: Int | picks: Int {
  left              | -1        | 0
  right             | 1         | 0
  up                | 0         | -1
  down              | 0         | 1
}

pub fn is_on(draft: Draft, mark: Crossing) -> Bool {
  mark.end < draft.ends() and mark.pick < draft.picks()
}

// The point is given as fractions of the cloth's width and height.
pub fn crossing_at(draft: Draft, across: F64, down: F64) -> Crossing {
  claim is_on(draft, result)

  Crossing {
    end: (across * F64(draft.ends())).floor().to_int_clamped(0, draft.ends() - 1),
    pick: (down * F64(draft.picks())).floor().to_int_clamped(0, draft.picks() - 1),
  }
}

// The first move puts a mark in the middle, and later ones stop at the cloth's edge.
pub fn moved(draft: Draft, mark: Crossing?, direction: Direction) -> Crossing {
  claim is_on(draft, result)

  from = mark else return Crossing { end: draft.ends() / 2, pick: draft.picks() / 2 }
  Crossing {
    end: (from.end + direction.ends).clamp(0, draft.ends() - 1),
    pick: (from.pick + direction.picks).clamp(0, draft.picks() - 1),
  }
}
