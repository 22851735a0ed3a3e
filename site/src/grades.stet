// Each grade of cloth is finer and fainter than the one before it. A trainee works on the grade
// that has her level's number, and the causes that she slips on come back in a finer one.

pub const top_level = 6
pub const finest_grade = top_level + 1

pub type Level = Int where 1 <= it <= top_level
pub type Grade = Int where 1 <= it <= finest_grade

// Every sample is the same size, so more threads make finer cloth.
pub fn ends_in(grade: Grade) -> Size { 20 + 5 * grade }
pub fn picks_in(grade: Grade) -> Size { 12 + 3 * grade }

// How much of its own color the weft keeps. The rest is the color of the warp.
pub table contrast_percent(grade: Grade) -> Int {
  1    => 100
  2    => 72
  3    => 54
  4    => 41
  5    => 31
  6    => 24
  else => 18
}

pub proof fn a_higher_grade_is_finer_and_fainter(lower: Grade, higher: Grade) {
  require lower < higher
  claim ends_in(higher) > ends_in(lower) and picks_in(higher) > picks_in(lower)
  claim 0 < contrast_percent(higher) < contrast_percent(lower)
}
