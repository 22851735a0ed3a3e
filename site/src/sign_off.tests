import json
import test_tabs { BrowserTab, css, open_blank_tab, open_tab, wait }
import time
import ./dealing { deal }
import ./exam_fixtures { Blunder, answers_with, current_exam, sit }
import ./fixtures { reject, right_answer, rows_of }
import ./loom { Cause }
import ./page_fixtures {
  drawn_rows, enter, expect_numbered_samples, hand_in, mark, open_saved, drawn_pictures, saved_in,
  start_exam, table_rows, tallies, yarns_in,
}
import ./roll_fixtures { earn_try }
import ./sample { Sample }
import ./trainee { Trainee }
import ./verdict { is_unmistakable_as }

with test_tabs

fn headline(tab: BrowserTab) -> Text { tab.texts(css("#summary h3")).join("") }

fn begin(tab: BrowserTab) -> List<Sample> {
  start_exam(tab)
  current_exam(saved_in(tab)).samples()
}

fn take_exam(tab: BrowserTab, blunders: [Blunder]) -> List<Sample> {
  samples = begin(tab)
  for at, answer in answers_with(current_exam(saved_in(tab)), blunders) {
    if answer is some(given) { enter(tab, given) } else { tab.click("Sample {at + 2}: unanswered") }
  }

  hand_in(tab)
  samples
}

// She reads the rest of her roll right, and stops at its report.
fn clear_roll(tab: BrowserTab) {
  tab.click("Inspect")
  tab.focus(css("#cloth"))
  roll = saved_in(tab).roll
  for sample in roll.samples[roll.answers.size..] {
    enter(tab, right_answer(sample))
    tab.press("n")
  }
}

test "a test signs her off and leaves the drill alone, and a later roll earns the next" {
  set_time_limit(120s)
  tab = open_tab("/")
  for answer in [reject(:broken_end, 18, 7), :pass] {
    enter(tab, answer)
    tab.press("n")
  }

  samples = take_exam(tab, [])
  flawless = samples.count(sample => sample.fault is none)
  expect samples.map(sample => sample.draft.ends()) == [25; 20]
  expect headline(tab) == "Signed off at level 1" and tab.count(css("#summary p")) == 0
  expect tallies(tab) == [20 - flawless, 0, 0, flawless, 0] and tab.is_visible("Level 1 of 6")
  tab.click("Record")
  expect tallies(tab) == [1, 0, 0, 1, 0]
  tab.click("Inspect")
  expect tab.is_visible("Sample 3 of 7")

  clear_roll(tab)
  tab.click("Sign-off")
  expect tab.is_visible("Level 2 of 6") and tab.is_disabled("Start a test")
  expect tab.has_text(css("#try"), "clear a roll that's dealt after your last test")
  for control in ["Inspect", "Start the next roll", "Sign-off"] { tab.click(control) }
  expect tab.is_disabled("Start a test") and tab.has_text(css("#try"), "clear a roll")
  clear_roll(tab)
  expect begin(tab).map(sample => sample.draft.ends()) == [35; 20] and headline(tab) == ""
}

test "a failure gives every reason, and totals only the samples that she answered" {
  tab = open_tab("/")
  samples = take_exam(tab, [
    :blank, :miss, :miss, :wrong_cause, :wrong_thread, :false_alarm, :false_alarm, :false_alarm,
  ])
  flawless = samples.count(sample => sample.fault is none)
  expect headline(tab) == "Not signed off" and tab.is_visible("You aren't signed off yet")
  expect tab.texts(css(".shortfall")) == [
    "You left 1 sample unanswered, and all 20 need an answer.",
    "You raised 3 false alarms, and the limit is 1.",
    "You missed 2 faults, and the limit is 1.",
    "You missed or misread 4 faults in all, and the limit is 2.",
  ]
  expect tallies(tab) == [20 - flawless - 5, 2, 2, flawless - 3, 3]
}

test "each answered sample opens its verdict, even after a reload and another roll" {
  tab = open_tab("/")
  samples = take_exam(tab, [:miss, :blank])
  missed = samples.find_where(sample => sample.fault is not none) else panic("none is flawed")
  tile = css(".samples li:nth-child({missed + 1}) button")
  expect tab.texts(css(".samples button:disabled small")) == ["Unanswered"]
  tab.click(tile)
  expect tab.texts(css("#verdict h3")) == ["A fault got past you"]
  expect drawn_rows(tab, "actual") == rows_of(samples[missed].draft, samples[missed].fault)
  expect tab.has_text(css("#verdict"), "next roll")
  expect (tab.count(css(".verdict-tags button")), tab.count(css(".verdict-tags .right")))
    == (19, 18)
  tab.click(css(".verdict-tags li:last-child button"))
  expect tab.is_visible("Sample 20 of 20")
  expect drawn_rows(tab, "woven") == rows_of(samples[19].draft, samples[19].fault)
  tab.press("n")
  expect headline(tab) == "Not signed off"

  clear_roll(tab)
  tab.press("n")
  tab.reload()
  tab.click("Sign-off")
  expect tab.has_text(css(".due"), "This test brought back")
  tab.click(tile)
  expect tab.is_visible("A fault got past you") and not tab.has_text(css("#verdict"), "next roll")
  tab.click("See the result")
  expect headline(tab) == "Not signed off"
}

test "its slips are named by the result and the waiting roll's report, and come back after that" {
  tab = open_tab("/")
  samples = begin(tab)
  passed = samples.find_where(sample => sample.cause() == Cause.missed_pick)
  confused = samples.find_where(sample => is_unmistakable_as(sample, :misdraw))
  for at, sample in samples {
    enter(
      tab,
      if at == passed {
        :pass
      } else if at == confused {
        reject(:broken_end, 12, 7)
      } else {
        right_answer(sample)
      },
    )
  }

  hand_in(tab)
  all_three = "a second look at a broken end, a missed pick and a misdrawn end"
  expect headline(tab) == "Signed off at level 1" and tab.has_text(css(".due"), all_three)
  clear_roll(tab)
  expect tallies(tab) == [4, 0, 0, 3, 0] and tab.has_text(css(".due"), all_three)

  tab.click("Start the next roll")
  next = saved_in(tab).roll.samples
  expect next[..7].all(sample => sample.draft.ends() == 30) and 11 <= next.size <= 12
  expect next[7..].all(sample => sample.draft.ends() == 35)
  expect next[7..].filter_map(sample => sample.cause()).sorted_by(cause => Int(cause)) == Cause.all
}

test "a miss that she mends after a reload isn't counted" {
  tab = open_tab("/")
  samples = begin(tab)
  flawed = samples.find_where(sample => sample.fault is not none) else panic("none is flawed")
  tab.click("Sample {flawed + 1}: unanswered")
  tab.press("p")
  for sample in samples[flawed + 1..flawed + 7] { enter(tab, right_answer(sample)) }
  tab.reload()
  expect tab.is_visible("7 of 20 answered")

  tab.click("Sample {flawed + 1}: passed")
  for sample in [samples[flawed]] + samples[flawed + 7..] + samples[..flawed] {
    enter(tab, right_answer(sample))
  }

  hand_in(tab)
  expect headline(tab) == "Signed off at level 1" and tallies(tab) is [_, 0, 0, _, 0]
}

fn open_at_level_6() -> BrowserTab {
  open_saved(json.fill(`{"roll": ?, "record": {}}`, deal(6, [], 7, 0)))
}

test "starting asks first, and nothing is locked or saved until she agrees" {
  tab = open_at_level_6()
  saved = tab.stored(:unsent, "trainee")
  for control in ["Sign-off", "Start a test"] { tab.click(control) }
  for words in ["other tabs stay locked until you hand it in", "blank test goes on your list"] {
    expect tab.has_text(css("dialog"), words)
  }

  expect tab.stored(:unsent, "trainee") == saved
  if each(true, false) { tab.click("Not now") } else { tab.press("escape") }
  expect ["Inspect", "Practice loom", "Record"].all(screen => tab.is_enabled(screen))
  expect tab.stored(:unsent, "trainee") == saved

  for control in ["Start a test", "Start the test"] { tab.click(control) }
  expect tab.is_visible("Sample 1 of 20") and tab.is_disabled("Inspect")
  expect current_exam(saved_in(tab)).level == 6
}

test "neither a double click nor a held key agrees to start a test" {
  tab = open_tab("/")
  tab.click("Sign-off")
  if each(true, false) {
    _ = tab.bounding_box("Start a test")  // Where the second click lands depends on the layout.
    tab.double_click("Start a test")
  } else {
    tab.focus("Start a test")
    tab.key_down("enter")
    for _ in 0..3 { tab.key_repeat("enter") }
  }

  expect tab.is_visible("Start the test") and tab.stored(:unsent, "trainee") is none
}

test "the question about starting goes when another window agrees, and there's one test" {
  (first, second) = (open_at_level_6(), open_tab("/"))
  for control in ["Sign-off", "Start a test"] { second.click(control) }
  expect second.is_visible("Start the test")
  samples = begin(first)
  expect not second.is_visible("Start the test") and second.is_visible("Sample 1 of 20")
  expect drawn_rows(second, "sample") == rows_of(samples[0].draft, samples[0].fault)
  hand_in(second)
  expect saved_in(first).results.size == 1 and not first.is_visible("Sample 1 of 20")
}

test "a tag brings back the pictures at her mark, and the result is numbered and fits a phone" {
  tab = open_at_level_6()
  tab.resize(360, 640)
  samples = begin(tab)
  at = samples.find_where(sample => sample.fault is none) else panic("none is flawless")
  tab.click("Sample {at + 1}: unanswered")
  mark(tab, 27, 13)
  shown = drawn_pictures(tab)
  expect shown.all(picture => picture.yarns == yarns_in(tab, "#sample"))
  expect shown[1].rows
    == rows_of(samples[at].draft, :missed_pick(13))[10..17].map(row => copy row[23..32])
  for key in ["1", "t"] { tab.press(key) }
  expect drawn_pictures(tab) != shown
  tab.click("Sample {at + 1}: rejected")
  expect drawn_pictures(tab) == shown

  hand_in(tab)
  expect_numbered_samples(tab, 20)
  expect not tab.overflows_horizontally(css("html"))
}

test "a blank test is listed above her pass, takes nothing away and brings nothing back" {
  var trainee = Trainee(101)
  sit(edit trainee, blunders: [:wrong_thread, :wrong_cause, :false_alarm])
  earn_try(edit trainee)
  tab = open_saved(json.encode(trainee))
  wait(48h)
  start_exam(tab)
  hand_in(tab)

  rows = table_rows(tab).map(row => row.cut_text(" | "))
  expect rows.filter_map(row => row.1)
    == ["3 | Not signed off | 0 | 0 | 0", "1 | Signed off | 0 | 2 | 1"]
  expect rows[0].0 != rows[1].0
  expect tab.is_visible("Your highest sign-off is at level 1") and headline(tab) == "Not signed off"
  expect tab.count(css(".due")) == 0 and tab.is_disabled("Start a test")
  clear_roll(tab)
  expect tab.count(css(".due")) == 0
}

test "every test of a long list can be reached, under the date that it had where she is" {
  var trainee = Trainee(101)
  evening = time.parse("2027-01-01T20:00:00Z") else panic("that's a moment")
  for day in 0..27 {
    trainee.start_exam(day)
    trainee.hand_in(evening + 24h * day)
    earn_try(edit trainee)
  }

  tab = open_blank_tab()
  tab.set_time_zone("Asia/Karachi")
  tab.visit("/")
  tab.store(:unsent, "trainee", json.encode(trainee))
  tab.click("Sign-off")
  expect table_rows(tab).size == 25 and table_rows(tab)[0].starts_with("Jan 28, 2027 | 6")
  tab.click("Next page")
  expect table_rows(tab).map(row => row.first_bytes(15)) == ["Jan 3, 2027 | 3", "Jan 2, 2027 | 1"]
}
