import json
import test_tabs { BrowserTab, css, open_tab, wait }
import ./exam_fixtures { current_exam }
import ./fixtures { reject, right_answer, rows_of }
import ./loom { Fault }
import ./page_fixtures {
  diagnose, drawn_mark, drawn_pictures, drawn_rows, enter, hand_in, mark, open_small_exam, saved_in,
  start_exam,
}

with test_tabs

fn open_new_exam() -> BrowserTab {
  tab = open_tab("/")
  start_exam(tab)
  tab
}

fn is_locked(tab: BrowserTab) -> Bool {
  ["Inspect", "Practice loom", "Record"].all(screen => tab.is_disabled(screen))
}

test "an answer goes straight on to the next unanswered sample, and the last one stays put" {
  tab = open_small_exam()
  tab.click("Pass the cloth")
  expect tab.is_visible("Sample 2 of 20") and tab.is_visible("Sample 1: passed")
  tab.click("Sample 19: unanswered")
  diagnose(tab, "Misdrawn end", 4, 1)
  expect tab.is_visible("Sample 20 of 20") and drawn_mark(tab) is none
  tab.press("p")
  expect tab.is_visible("Sample 2 of 20") and tab.is_visible("3 of 20 answered")
  for _ in 2..=18 { tab.press("p") }
  expect tab.is_visible("Sample 18 of 20") and tab.is_visible("20 of 20 answered")
  tab.press("n")
  expect tab.has_text(css("#given"), "You passed this one.") and is_locked(tab)
}

test "a tag opens its sample with her answer, which stands until she gives another" {
  tab = open_small_exam()
  diagnose(tab, "Misdrawn end", 4, 1)
  tab.click("Sample 1: rejected")
  expect drawn_mark(tab) == (4, 1) and tab.is_visible("“End 5 is on the wrong shaft.”")
  tab.press("1")
  tab.click("Sample 2: unanswered")
  expect drawn_mark(tab) is none and tab.attribute("Broken end", "aria-pressed") == "false"

  tab.click("Sample 1: rejected")
  for key in ["left", "t"] { tab.press(key) }
  expect current_exam(saved_in(tab)).questions[0].answer == reject(:misdraw, 3, 1)
  tab.click("Sample 1: rejected")
  tab.press("p")
  tab.click("Sample 1: passed")
  expect drawn_mark(tab) is none and tab.has_text(css("#given"), "You passed this one.")
}

test "the pictures of the causes are the same whatever the sample's fault, even on its thread" {
  tab = open_small_exam()
  (end, pick) = each((1, 2), (4, 0))
  shown = List.filled_by(4, at => {
    tab.click("Sample {at + 1}: unanswered")
    mark(tab, end, pick)
    drawn_pictures(tab)
  })

  expect shown.all(these => these == shown[0]) and shown[0][0].outline == "end {end + 1}"
}

test "a reload resumes the same test with her answers, and the other tabs stay locked" {
  tab = open_new_exam()
  samples = current_exam(saved_in(tab)).samples()
  for sample in samples[..7] { enter(tab, right_answer(sample)) }
  shown = tab.screen()
  tab.reload()
  expect tab.screen() == shown and tab.is_visible("Sample 8 of 20") and is_locked(tab)
  for key in ["left", "right", "home"] { tab.press_in("Sign-off", key) }
  expect tab.screen() == shown

  for at, sample in samples {
    tag = if at >= 7 { "unanswered" } else if sample.fault is none { "passed" } else { "rejected" }
    tab.click("Sample {at + 1}: {tag}")
    expect drawn_rows(tab, "sample") == rows_of(sample.draft, sample.fault)
  }
}

test "each test is dealt afresh" {
  tab = open_tab("/")
  tab.press("p")
  untested = json.encode(saved_in(tab))
  var dealt = Set<List<Fault?>>()
  for _ in 0..5 {
    tab.store(:unsent, "trainee", untested)
    start_exam(tab)
    dealt.add(current_exam(saved_in(tab)).samples().map(sample => sample.fault))
  }

  expect dealt.size == 5
}

test "the roll's mark waits with the roll, and the keys here never reach that" {
  tab = open_tab("/")
  mark(tab, 3, 4)
  tab.click("Sign-off")
  for key in ["up", "1", "t", "p", "n"] { tab.press(key) }
  expect tab.stored(:unsent, "trainee") is none
  for control in ["Start a test", "Start the test"] { tab.click(control) }
  expect drawn_mark(tab) is none
  mark(tab, 9, 9)
  hand_in(tab)
  tab.click("Inspect")
  expect tab.is_visible("Sample 1 of 7") and drawn_mark(tab) == (3, 4)
}

test "neither a held key nor a double click answers a sample that she hasn't seen" {
  tab = open_small_exam()
  tab.key_down("p")
  tab.key_repeat("p")
  tab.key_up("p")
  expect tab.is_visible("1 of 20 answered")
  _ = tab.bounding_box("Pass the cloth")  // Where the second click lands depends on the layout.
  tab.double_click("Pass the cloth")
  expect tab.is_visible("2 of 20 answered")
}

test "handing in asks first, and says how many samples are unanswered" {
  (answered, words) = each((0, "20 samples are"), (19, "1 sample is"), (20, "No samples are"))
  tab = open_small_exam()
  for _ in 0..answered { tab.press("p") }
  tab.click("Hand in")
  expect tab.has_text(css("dialog"), "{words} unanswered.")
  tab.press("p")
  tab.click("Keep working")
  expect is_locked(tab) and tab.is_visible("{answered} of 20 answered")
  hand_in(tab)
  expect tab.is_enabled("Record") and tab.is_disabled("Start a test")
}

test "another window leaves Record for the test, and stays for the result" {
  (first, second) = (open_tab("/"), open_tab("/"))
  second.click("Record")
  start_exam(first)
  expect second.screen() == first.screen() and is_locked(second)
  expect drawn_rows(second, "sample") == drawn_rows(first, "sample")
  second.press("p")
  expect first.is_visible("Sample 1: passed")
  hand_in(first)
  expect second.screen() == first.screen() and second.is_visible("You aren't signed off yet")
}

test "the question about handing in goes when another window answers or hands in" {
  (first, second) = (open_small_exam(), open_tab("/"))
  second.click("Hand in")
  expect second.is_visible("Hand it in")
  if each(true, false) { first.press("p") } else { hand_in(first) }
  expect not second.is_visible("Hand it in")
}

test "on a phone the four tabs, her level and the 20 tags all fit, and so does the result" {
  width = each(320, 360)
  tab = open_small_exam()
  tab.resize(width, 640)
  diagnose(tab, "Broken end", 1, 1)
  tab.press("p")
  tab.reload()
  tabs = List.filled_by(4, at => "[role=tab]:nth-of-type({at + 1})")
  tags = List.filled_by(20, at => ".answer-tags li:nth-child({at + 1}) button")
  for part in tabs + tags + ["#level"] {
    box = tab.bounding_box(css(part))
    expect box.x >= 0.0 and box.x + box.width <= F64(width) and box.width >= 24.0
  }

  expect ["html", "[role=tablist]", ".answer-tags"].all(
    part => not tab.overflows_horizontally(css(part))
  )
  hand_in(tab)
  expect not tab.overflows_horizontally(css("html"))
  tab.click(css(".samples li:first-child button"))
  expect tab.is_visible("False alarm") and not tab.overflows_horizontally(css("html"))
}

test "on a phone her last answer brings the way to hand in into view" {
  tab = open_small_exam()
  tab.resize(360, 600)
  for _ in 0..19 { tab.press("p") }
  tab.click("Pass the cloth")
  wait(1s)
  expect 0.0 <= tab.bounding_box("Hand in").y < 300.0
}

test "clicking and typing at random in a test breaks nothing" {
  set_time_limit(120s)
  open_small_exam().run_random_steps(80)
}
