import ./loom { Face }

test "in every pattern and grade, wherever she marks, a misdrawn end is flawed and still dark" {
  set_time_limit(120s)
  (pattern, grade) = (each(Pattern.all), each(1..=7))
  draft = pattern.border(grade)
  sample = Sample.flawless(pattern, :indigo, grade, draft)
  for end in 0..draft.ends() {
    for pick in 0..draft.picks() {
      scrap = scrap_at(sample, Crossing { end, pick }, :misdraw, false)
      (first, count) = (scrap.picks.first, scrap.picks.count)
      shown = List.filled_by(count, at => draft.face(scrap.fault, end, first + at))
      expect shown != List.filled_by(count, at => draft.face(none, end, first + at))
      expect shown.has(Face.warp)
    }
  }
}
