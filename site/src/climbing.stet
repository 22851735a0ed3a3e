// The proof that she can't move up past a cause that she can't read.
import ./dealing { deal_after, has_unmistakable, ordinary_count }
import ./loom { Cause }
import ./roll { Roll }
import ./second_looks { is_second_look }
import ./verdict { is_explained, is_unmistakable }

// Whether she rightly named this cause, on cloth that no other could have woven.
spec fn has_read(roll: Roll, cause: Cause) -> Bool {
  any at, answer in roll.answers {
    answer is :reject(diagnosis)
      and diagnosis.cause == cause
      and is_explained(roll.samples[at], diagnosis)
      and roll.samples[at].cause() == cause
      and is_unmistakable(roll.samples[at])
  }
}

// `played` is the roll that was dealt after `last`, with any answers at all.
pub proof fn she_cannot_climb_past_a_cause(
  last: Roll,
  from_exam: [Cause],
  seed: Int,
  played: Roll,
  cause: Cause,
) {
  require played.samples == deal_after(last, seed, from_exam: from_exam).samples
    and played.level == last.level_reached()
  require any sample in played.samples {
    is_second_look(played, sample) and sample.cause() == cause
  }

  claim if played.is_cleared() { has_read(played, cause) }

  if not played.is_cleared() { return }
  dealt = deal_after(last, seed, from_exam: from_exam)
  second = dealt.samples.find_where(
    sample => is_second_look(dealt, sample) and sample.cause() == cause
  ) else return
  prove is_unmistakable(dealt.samples[second])
    and has_unmistakable(dealt.samples[..ordinary_count], dealt.level, cause)
  first = dealt.samples[..ordinary_count].find_where(
    sample => sample.grade == dealt.level and sample.cause() == cause and is_unmistakable(sample)
  ) else return
  one_of_two_is_right(played, first, second)
}

// Only one slip is forgiven.
proof fn one_of_two_is_right(roll: Roll, first: Size, second: Size) {
  require roll.is_cleared() and first != second
  require first < roll.samples.size and second < roll.samples.size
  claim roll.outcomes()[first].is_right() or roll.outcomes()[second].is_right()
}
