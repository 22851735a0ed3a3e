import ./fixtures { sample_of }
import ./loom { Face }

test "a wrong diagnosis is woven so that it shows" {
  sample = sample_of(fixtures.twill(), each(none, some(Fault.missed_pick(0))))
  mark = Crossing { end: 0, pick: 2 }
  expect woven(Diagnosis { cause: :misdraw, mark }, sample) == :misdraw(0, 1)
  expect woven(Diagnosis { cause: :broken_end, mark }, sample) == :broken_end(0, 0)
}

test "in every pattern and grade, wherever she marks, a misdrawn end is flawed and still dark" {
  set_time_limit(120s)
  (pattern, grade) = (each(Pattern.all), each(1..=7))
  draft = pattern.border(grade)
  sample = Sample.flawless(pattern, :indigo, grade, draft)
  for end in 0..draft.ends() {
    for pick in 0..draft.picks() {
      picture = picture_at(sample, Crossing { end, pick }, :misdraw, false)
      (first, count) = (picture.picks.first, picture.picks.count)
      shown = List.filled_by(count, at => draft.face(picture.fault, end, first + at))
      expect shown != List.filled_by(count, at => draft.face(none, end, first + at))
      expect shown.has(Face.warp)
    }
  }
}
