// A window that has missed another's save. Her next step there is dropped, and it catches up.
import json
import test_tabs { BrowserTab, css, wait }
import ./fixtures { reject, right_answer }
import ./page_fixtures {
  diagnose, hand_in, open_saved, small_exam_save, small_roll_save, small_samples, start_exam,
  tallies,
}
import ./roll_fixtures { moments }
import ./trainee { Trainee }
import ./verdict { Answer }

with test_tabs

// The window shows `seen`, and hasn't heard that another has saved `latest`.
fn open_behind(seen: Trainee, latest: Trainee) -> BrowserTab {
  tab = open_saved(json.encode(seen))
  tab.store(:unsent, "trainee", json.encode(latest), is_heard: false)
  tab
}

fn is_still_saved(tab: BrowserTab, latest: Trainee) -> Bool {
  tab.stored(:unsent, "trainee") == json.encode(latest)
}

// In a page test, a tap is stamped with the real time, and a frame with the simulated time. Putting
// that far ahead makes the second tap a quick one, however slow the machine is.
fn double_tap(tab: BrowserTab, control: Str) {
  wait(10m)
  for _ in 0..2 { tab.tap(control) }
}

fn in_small_roll(answers: [Answer]) -> Trainee {
  var trainee = json.decode<Trainee>(small_roll_save())
  for answer in answers { trainee.answer(answer) }
  trainee
}

fn at_cleared_report() -> Trainee { in_small_roll(small_samples().map(right_answer)) }

fn in_small_exam(shift: Int = 0) -> Trainee { json.decode<Trainee>(small_exam_save(shift: shift)) }

test "whatever a window has missed, its next step only brings it up to date" {
  set_time_limit(120s)
  saves = moments()
  (seen, latest) = (saves[each(0..6)], saves[each(0..6)])
  if seen == latest { return }

  tab = open_behind(seen, latest)
  tab.press(if tab.is_visible("Pass the cloth") { "p" } else { "n" })
  expect is_still_saved(tab, latest)
  shown = tab.screen()
  tab.reload()
  expect shown == tab.screen()
}

test "a window that hasn't heard of another's answer doesn't answer the next sample unseen" {
  latest = in_small_roll([reject(:broken_end, 1, 0)])
  tab = open_behind(in_small_roll([]), latest)
  diagnose(tab, "Missed pick", 1, 0)
  expect is_still_saved(tab, latest)
  tab.click("Record")
  expect tallies(tab) == [1, 0, 0, 0, 0]
}

test "a window that hasn't heard of another's answer doesn't show that one's verdict as hers" {
  tab = open_behind(in_small_roll([]), in_small_roll([reject(:broken_end, 1, 0)]))
  diagnose(tab, "Missed pick", 1, 0)
  expect tab.texts(css("#verdict h3")) == [] and tab.texts(css("h2")) == ["Sample 2 of 4"]
}

test "a window that hasn't heard of another's new roll doesn't deal over it" {
  var latest = in_small_roll([
    reject(:broken_end, 1, 0), reject(:broken_end, 1, 0), reject(:missed_pick, 0, 2),
    reject(:broken_end, 2, 0),
  ])
  latest.start_next_roll(0)
  tab = open_behind(at_cleared_report(), latest)
  tab.click("Start the next roll")
  expect is_still_saved(tab, latest)
  expect tab.texts(css("h2")) == ["Sample 1 of 7"] and tab.is_visible("Level 1 of 6")
}

test "a window that hasn't heard of a test can't deal over it, or go on with the roll" {
  var seen = Trainee(101)
  seen.answer(:pass)
  var latest = copy seen
  latest.start_exam(0)
  tab = open_behind(seen, latest)
  if each(true, false) { tab.click("Pass the cloth") } else { start_exam(tab) }
  expect is_still_saved(tab, latest) and tab.is_visible("0 of 20 answered")
}

test "a window that hasn't heard of a test can't end it by starting over" {
  seen = in_small_roll([:pass])
  var latest = copy seen
  latest.start_exam(0)
  tab = open_behind(seen, latest)
  for control in ["Record", "Start over", "Erase my record"] { tab.click(control) }
  expect is_still_saved(tab, latest) and tab.is_visible("Sample 1 of 20")
}

test "a window that hasn't heard of the handing in can't answer, or hand in again" {
  var latest = in_small_exam()
  latest.hand_in(Clock.now())
  tab = open_behind(in_small_exam(), latest)
  if each(true, false) { tab.press("p") } else { hand_in(tab) }
  expect is_still_saved(tab, latest) and latest.results.size == 1
  expect tab.is_visible("You aren't signed off yet")
}

test "a double tap that makes a window catch up doesn't pass the sample or report that it shows" {
  is_at_report = each(true, false)
  var latest = in_small_roll([Answer.pass; 4])
  if not is_at_report { latest.start_next_roll(0) }
  tab = open_behind(if is_at_report { at_cleared_report() } else { in_small_roll([]) }, latest)
  double_tap(tab, if is_at_report { "Start the next roll" } else { "Pass the cloth" })
  expect is_still_saved(tab, latest)
}

test "a double tap that makes a window catch up doesn't answer a later test's sample" {
  latest = in_small_exam(shift: 1)
  tab = open_behind(in_small_exam(), latest)
  double_tap(tab, "Pass the cloth")
  expect is_still_saved(tab, latest)
}
