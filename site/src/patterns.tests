import ./fixtures { rows_of }
import ./loom { Face }

test "a repeat is read from the pattern book" {
  expect rows_of(Pattern.chevron.repeat(), none) == ["||---|", "-||-||", "--|||-", "|--|--"]
}

test "a border is centered, and bound by plain weave" {
  rows = rows_of(Pattern.chevron.border(1), none)
  expect rows.size == 15
  expect rows[0] == "|-|-|-|-|-|-|-|-|-|-|-|-|" and rows[1] == "-|-|-|-|-|-|-|-|-|-|-|-|-"
  expect rows[7] == "||---|||---|||---|||---||"
  expect rows[13..] == [rows[1], rows[0]]
}

// A flawless sample mustn't have anything that could pass for a broken end or a missed pick.
test "every thread of every border goes both over and under" {
  pattern = each(Pattern.all)
  draft = pattern.border(each(1..=7))
  for end in 0..draft.ends() {
    expect draft.allows(:misdraw(end, draft.threading[end]))
    expect draft.shows(:broken_end(end, 0))
    expect List.filled_by(draft.picks(), pick => draft.face(none, end, pick)).has(Face.weft)
  }

  for row in rows_of(draft, none) { expect row.has('|') and row.has('-') }
}

test "a border has at least two repeats across, so that one can be checked against another" {
  pattern = each(Pattern.all)
  expect 2 * pattern.repeat().ends() <= ends_in(pattern.from_level)
}
