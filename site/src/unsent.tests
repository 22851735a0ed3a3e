// What a test says about her saved answer, and about a change that she hasn't sent.
import random
import test_tabs { BrowserTab, css, open_tab }
import ./exam_fixtures { current_exam }
import ./fixtures { reject }
import ./page_fixtures {
  diagnose, drawn_mark, mark, numbers_in, open_small_exam, saved_in, start_exam,
}
import ./wording

with test_tabs

const not_sent = "This change isn't sent."
const last_chance = "No samples are unanswered. You can't change an answer afterwards."

// She has rejected the first sample as a missed pick, passed the rest, and opened the first again.
fn reopen_first() -> BrowserTab {
  tab = open_tab("/")
  start_exam(tab)
  diagnose(tab, "Missed pick", 12, 7)
  for _ in 0..19 { tab.press("p") }
  tab.click("Sample 1: rejected")
  tab
}

fn saved_answer(tab: BrowserTab) -> Text { tab.texts(css("#given")).join("") }

// She reads the question about handing in, and keeps working.
fn warning_read(tab: BrowserTab) -> Text {
  tab.click("Hand in")
  words = tab.texts(css("dialog p")).join("")
  tab.click("Keep working")
  words
}

test "her saved answer is stated, and a change is said to be unsent until she tells the fixer" {
  tab = reopen_first()
  missed_pick = "Your saved answer: “Pick 8 was missed.”"
  expect saved_answer(tab) == missed_pick and not tab.is_visible(not_sent)

  tab.click("Broken end")
  expect saved_answer(tab) == missed_pick and tab.has_text(css(".ticket"), not_sent)
  expect warning_read(tab) == "Your change to sample 1 isn't sent, so it won't count. {last_chance}"
  expect tab.is_visible(not_sent)

  tab.click("Tell the loom fixer")
  expect saved_answer(tab) == "Your saved answer: “End 13 has broken.”"
  expect not tab.is_visible(not_sent) and warning_read(tab) == last_chance
}

test "only another message is a change, and leaving the sample or handing in drops it" {
  tab = reopen_first()
  for key in ["1", "t", "down"] { tab.press(key) }
  expect not tab.is_visible(not_sent) and warning_read(tab) == last_chance
  tab.press("right")
  expect tab.is_visible(not_sent)

  tab.click("Sample 2: passed")
  expect saved_answer(tab) == "You passed this one. You can answer again."
  expect not tab.is_visible(not_sent)
  tab.click("Sample 1: rejected")
  expect drawn_mark(tab) == (12, 7) and not tab.is_visible(not_sent)

  tab.click("Sample 2: passed")
  mark(tab, 3, 3)
  expect not tab.is_visible(not_sent)
  tab.click("Misdrawn end")
  tab.click("Hand in")
  expect tab.has_text(css("dialog"), "Your change to sample 2 isn't sent, so it won't count.")
  tab.click("Hand it in")
  exam = saved_in(tab).standing.handed_in() else panic("it wasn't handed in")
  expect exam.questions[0].answer == reject(:broken_end, 12, 7)
  expect exam.questions[1].answer == :pass
  expect tab.texts(css(".samples small"))[1] is "Rightly passed" | "A fault got past you"
}

type Step = left | right | up | down | broken | missed | misdrawn | tell | pass | first | second

fn take_step(tab: BrowserTab, step: Step) {
  match step {
    :left | :right | :up | :down => tab.press(step.name)
    :broken => tab.press("1")
    :missed => tab.press("2")
    :misdrawn => tab.press("3")
    :tell => tab.press("t")
    :pass => tab.press("p")
    :first => tab.click(css(".answer-tags li:nth-child(1) button"))
    :second => tab.click(css(".answer-tags li:nth-child(2) button"))
  }
}

// The page states the answer that's saved, and warns her just when the ticket says something else.
// This returns whether it does.
fn expect_no_surprise(tab: BrowserTab) -> Bool {
  number = numbers_in(tab.texts(css("h2"))[0])[0]
  saved = current_exam(saved_in(tab)).questions[number - 1].answer
  words: Text = match saved {
    none => "The other tabs are locked"
    some(:pass) => "You passed this one."
    some(:reject(given)) => "“{wording.message(given)}”"
  }

  ticket = tab.texts(css(".message")).join("")
  differs = saved is not none and ticket.starts_with("“") and ticket != words
  expect saved_answer(tab).contains(words) and tab.is_visible(not_sent) == differs
  warning = warning_read(tab)
  expect warning.contains("change to sample") == differs
  expect warning.contains("sample {number} isn't sent") == differs
  differs
}

test "whatever she does, the page says which answer she'd be judged on" {
  set_time_limit(120s)
  var rng = random.new(each(0..2)), warnings = 0
  tab = open_small_exam()
  for _ in 0..each(0, 18) { tab.press("p") }
  for _ in 0..100 {
    take_step(tab, Step.all[rng.below(Step.all.size)])
    if expect_no_surprise(tab) { warnings += 1 }
  }

  expect warnings > 0
}
