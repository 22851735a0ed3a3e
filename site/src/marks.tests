import ./patterns { Pattern }

test "a point near either corner of a crossing marks that crossing, in every grade" {
  draft = Pattern.twill.border(each(1..=7))
  inside = each(0.05, 0.95)
  for end in 0..draft.ends() {
    for pick in 0..draft.picks() {
      across = (F64(end) + inside) / F64(draft.ends())
      down = (F64(pick) + inside) / F64(draft.picks())
      expect crossing_at(draft, across, down) == Crossing { end, pick }
    }
  }
}
