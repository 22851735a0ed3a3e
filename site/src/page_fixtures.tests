// Opens the page on a roll that a test has made, and reads cloth back from what's drawn.
import json
import test_tabs { BrowserTab, TabStorageArea, css, open_tab }
import ./exam { Exam }
import ./fixtures { sample_of, twill, twill_with_resting_shaft }
import ./grades { Level }
import ./loom { Cause, Fault }
import ./roll { Roll }
import ./sample { Sample }
import ./trainee { Trainee }
import ./verdict { Answer }

// The samples have a broken end, no fault, a missed pick, and a misdraw that looks like a break.
pub fn small_samples() -> List<Sample> {
  [
    sample_of(twill(), Fault.broken_end(1, 1)),
    sample_of(twill(), none),
    sample_of(twill(), Fault.missed_pick(2)),
    sample_of(twill_with_resting_shaft(), Fault.misdraw(2, 4)),
  ]
}

pub fn small_roll_save(samples: List<Sample> = small_samples(), level: Level = 1) -> Text {
  json.fill(`{"roll": ?, "record": {}}`, Roll(level, samples))
}

pub fn open_roll(samples: List<Sample> = small_samples(), level: Level = 1) -> BrowserTab {
  open_saved(small_roll_save(samples: samples, level: level))
}

// Its samples are flawless, broken, missed and misdrawn by turns, starting `shift` along.
// Another sample can take the place of the first.
pub fn small_exam_save(shift: Int = 0, first: Sample? = none) -> Text {
  faults: List<Fault?> = [none, Fault.broken_end(1, 1), Fault.missed_pick(2), Fault.misdraw(1, 3)]
  var samples = List.filled_by(20, at => sample_of(twill(), faults[(at + shift) % 4]))
  if first is some(sample) { samples[0] = sample }
  exam = Exam(1, samples)
  json.fill(`{"roll": ?, "record": {}, "standing": {"sitting": ?}}`, Roll(1, small_samples()), exam)
}

pub fn open_small_exam(shift: Int = 0, first: Sample? = none) -> BrowserTab {
  open_saved(small_exam_save(shift: shift, first: first))
}

// Earlier releases saved in the area `:local`.
pub fn open_saved(saved: Str, area: TabStorageArea = :unsent) -> BrowserTab {
  tab = open_tab("/")
  tab.store(area, "trainee", saved)
  tab.reload()
  tab
}

pub fn drawn_rows(tab: BrowserTab, id: Str) -> List<Text> { rows_in(tab, "#{id}") }

// The cloth inside a selector, as rows of `|` for warp and `-` for weft. A crossing that no thread
// covers is a space, and one that two cover is an `x`.
pub fn rows_in(tab: BrowserTab, place: Str) -> List<Text> {
  ground = css("{place} .weave > rect")
  size =
    numbers_in("{tab.attribute(ground, "width") else ""} {tab.attribute(ground, "height") else ""}")
  var rows = List.filled(size[1] / 10, List.filled(size[0] / 10, u8(' ')))
  for yarn in ["warp", "weft", "binding"] {
    path = tab.attribute(css("{place} .{yarn} .body"), "d") else ""
    for stroke in numbers_in(path).chunks(3) {
      for step in 0..=stroke[2] / 10 {
        (down, across) = if yarn == "warp" { (step, 0) } else { (0, step) }
        edit face = rows[stroke[1] / 10 + down][stroke[0] / 10 + across]
        face = if face != ' ' { 'x' } else if yarn == "warp" { '|' } else { '-' }
      }
    }
  }

  rows.map(row => row.utf8_lossy())
}

// What's in view in the picture of a cause. Its ends and picks count from 1, as on the page.
pub data DrawnPicture {
  ends: (Int, Int),
  picks: (Int, Int),
  rows: List<Text>,
  yarns: Text,
  outline: Text,
}

// The pictures of a broken end, a missed pick and a misdrawn end.
pub fn drawn_pictures(tab: BrowserTab) -> List<DrawnPicture> {
  [1, 2, 3].map(at => {
    place = ".causes button:nth-child({at}) svg"
    view_box = tab.attribute(css(place), "viewBox") else ""
    expect not view_box.has('-')
    [left, top, ends, picks] = numbers_in(view_box).map(units => units / 10) else panic("no view")
    DrawnPicture {
      ends: (left + 1, left + ends),
      picks: (top + 1, top + picks),
      rows: rows_in(tab, place)[top..top + picks].map(row => row[left..left + ends]),
      yarns: yarns_in(tab, place),
      outline: outline_in(tab, place),
    }
  })
}

pub fn yarns_in(tab: BrowserTab, place: Str) -> Text {
  ["warp", "weft", "binding"]
    .map(yarn => tab.attribute(css("{place} .{yarn}"), "stroke") else panic("no color"))
    .join(" ")
}

// The one thread that's outlined there, such as "end 13".
fn outline_in(tab: BrowserTab, place: Str) -> Text {
  expect tab.count(css("{place} .over")) == 1 and tab.count(css("{place} circle")) == 0
  (thread, axis) = if tab.count(css("{place} .end-outline")) == 1 {
    ("end", "x")
  } else {
    ("pick", "y")
  }

  units = numbers_in(tab.attribute(css("{place} .over"), axis) else "")
  "{thread} {units[0] / 10 + 1}"
}

pub fn numbers_in(path: Str) -> List<Int> {
  spaced = path.bytes.map(byte => if byte.is_digit() { byte } else { ' ' }).utf8_lossy()
  spaced.words().list().filter_map(word => word.to_int())
}

// The end and the pick of the mark on the cloth with this id.
pub fn drawn_mark(tab: BrowserTab, id: Str = "sample") -> (Int, Int)? {
  dot = css("#{id} .mark circle")
  if tab.count(dot) == 0 { return none }
  (x, y) = (try tab.attribute(dot, "cx"), try tab.attribute(dot, "cy"))
  ((try x.to_int()) / 10, (try y.to_int()) / 10)
}

// Moves the mark to a crossing with the arrow keys.
pub fn mark(tab: BrowserTab, end: Int, pick: Int) {
  if drawn_mark(tab) is none { tab.press("left") }
  (from_end, from_pick) = drawn_mark(tab) else panic("no mark appeared")
  for _ in 0..(end - from_end).abs() {
    tab.press(if end > from_end { "right" } else { "left" })
  }

  for _ in 0..(pick - from_pick).abs() {
    tab.press(if pick > from_pick { "down" } else { "up" })
  }
}

pub fn diagnose(tab: BrowserTab, cause: Str, end: Int, pick: Int) {
  mark(tab, end, pick)
  tab.click(cause)
  tab.click("Tell the loom fixer")
}

pub fn saved_in(tab: BrowserTab) -> Trainee {
  json.try_decode<Trainee>(tab.stored(:unsent, "trainee") else "") else panic("nothing was saved")
}

table button_for(cause: Cause) -> Str {
  :broken_end  => "Broken end"
  :missed_pick => "Missed pick"
  :misdraw     => "Misdrawn end"
}

// Answers each sample in turn by the ticket's buttons, and leaves its verdict.
pub fn play(tab: BrowserTab, answers: [Answer]) {
  for answer in answers {
    match answer {
      :pass => tab.click("Pass the cloth")
      :reject(given) => diagnose(tab, button_for(given.cause), given.mark.end, given.mark.pick)
    }

    tab.click(css(".verdict button"))
  }
}

// Answers the sample on the bench by the keys alone.
pub fn enter(tab: BrowserTab, answer: Answer) {
  :reject(given) = answer else return tab.press("p")
  mark(tab, given.mark.end, given.mark.pick)
  tab.press("{Int(given.cause) + 1}")
  tab.press("t")
}

pub fn start_exam(tab: BrowserTab) {
  for control in ["Sign-off", "Start a test", "Start the test"] { tab.click(control) }
}

pub fn hand_in(tab: BrowserTab) {
  for control in ["Hand in", "Hand it in"] { tab.click(control) }
}

// The figures under "Well read", "Misread", "Misses", "Rightly passed" and "False alarms".
pub fn tallies(tab: BrowserTab) -> List<Int> {
  expect tab.texts(css(".tallies dt"))
    == ["Well read", "Misread", "Misses", "Rightly passed", "False alarms"]
  tab.texts(css(".tallies dd")).filter_map(figure => figure.to_int())
}

// The rows of the table under Record or Sign-off, each of which has six columns.
pub fn table_rows(tab: BrowserTab) -> List<Text> {
  tab.texts(css("tbody td, tbody th")).chunks(6).map(cells => cells.join(" | "))
}

pub fn expect_numbered_samples(tab: BrowserTab, count: Int) {
  expect tab.texts(css(".samples .number")) == List.filled_by(count, at => "Sample {at + 1}")
}

// The column and the row of each dot in one of a plan's grids, such as "#card .threading".
pub fn dots(tab: BrowserTab, grid: Str, kind: Str = "circle") -> List<(Int, Int)> {
  var found = List<(Int, Int)>()
  for at in 1..=tab.count(css("{grid} circle")) {
    dot = css("{grid} {kind}:nth-of-type({at})")
    if tab.count(dot) == 0 { continue }
    place = numbers_in("{tab.attribute(dot, "cx") else ""} {tab.attribute(dot, "cy") else ""}")
    found.push((place[0] / 10, place[1] / 10))
  }

  found
}
