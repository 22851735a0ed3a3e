// The mill's pattern book, and how a pattern is laid out as a towel's border.
import json { Json }
import ./grades { Grade, Level, ends_in, picks_in }
import ./loom { Draft, Shaft, ShaftCount }

// Shafts count from 1 here, as they do on a loom. `threading` has a digit for each end of one
// repeat, and `lifting` has a word for each pick, made of the shafts that rise. Where a loom has a
// shaft that no word names, that shaft rests while the border is woven.
pub table Pattern | title: Str | from_level: Level | shafts: ShaftCount | threading: Str
    | lifting: Str {
  twill         | "Twill"         | 1 | 4 | "1234"           | "12 23 34 41"
  basket        | "Basket"        | 1 | 5 | "1234"           | "12 12 34 34"
  chevron       | "Chevron"       | 1 | 5 | "123432"         | "12 23 34 41"
  bulbul_chashm | "Bulbul chashm" | 1 | 4 | "123432"         | "14 12 23 34 23 12"
  herringbone   | "Herringbone"   | 1 | 4 | "12342143"       | "12 23 34 41"
  diamond       | "Diamond"       | 1 | 7 | "1234565432"     | "126 123 234 345 456 561 456 345 234 123"
  honeycomb     | "Honeycomb"     | 2 | 5 | "12345432"       | "1 2 13 124 1235 124 13 2"
  rosepath      | "Rosepath"      | 2 | 5 | "12341432"       | "12 23 34 41 12 41 34 23"
  goose_eye     | "Goose eye"     | 3 | 4 | "123412321432"   | "41 12 23 34 41 12 23 12 41 34 23 12"
  lehria        | "Lehria"        | 3 | 8 | "12345678765432" | "1236 2347 3458 4561 5672 6783 7814 8125"
  star          | "Star"          | 4 | 8 | "12345678765432" | "1278 1238 2346 3457 4568 3567 1467 1258 1467 3567 4568 3457 2346 1238"
}

pub Pattern is Json

// This many picks of plain weave bind the top and the bottom of a border.
pub const binding_picks = 2

pub fn is_binding(pick: Size, picks: Size) -> Bool {
  pick < binding_picks or pick >= picks - binding_picks
}

// One repeat of the pattern, as its card shows it.
pub fn Pattern.repeat(self) -> Draft {
  Draft {
    shafts: @shafts,
    threading: @threading.bytes.map(shaft_named),
    lifts: @lifting.words().list().map(lift_of),
  }
}

// The pattern repeated from the middle outward, between two bands of plain weave.
pub fn Pattern.border(self, grade: Grade) -> Draft {
  claim result.ends() == ends_in(grade) and result.picks() == picks_in(grade)

  repeat = @repeat()
  (ends, picks) = (ends_in(grade), picks_in(grade))
  threading = List.filled_by(ends, end => repeat.threading[from_middle(end, ends, repeat.ends())])
  lifts = List.filled_by(picks, pick => {
    if is_binding(pick, picks) {
      plain_lift(repeat, pick)
    } else {
      repeat.lifts[from_middle(pick, picks, repeat.picks())]
    }
  })

  Draft { shafts: repeat.shafts, threading, lifts }
}

fn from_middle(thread: Size, threads: Size, repeat: Size) -> Int {
  (thread - threads / 2).floor_mod(repeat)
}

// Plain weave lifts the odd and the even shafts by turns. A resting shaft stays down.
fn plain_lift(repeat: Draft, pick: Size) -> u8 {
  var working: u8 = 0
  for lift in repeat.lifts { working |= lift }
  working & (if pick % 2 == 0 { 0b0101_0101 } else { 0b1010_1010 })
}

fn shaft_named(digit: u8) -> Shaft { Int(digit) - Int('1') }

fn lift_of(word: Str) -> u8 {
  var lift: u8 = 0
  for digit in word.bytes { lift |= u8(1) << shaft_named(digit) }
  lift
}
