// She has one place in her roll and another in her test, and neither disturbs the other.
import test_tabs { BrowserTab, css, open_tab }
import ./page_fixtures { drawn_mark, hand_in, mark, play, start_exam }
import ./verdict { Answer }

with test_tabs

fn is_at_verdict(tab: BrowserTab, heading: Str) -> Bool {
  tab.is_visible(heading) and tab.count(css("#verdict")) == 1
}

// She has passed two samples of her roll, and five of a test that she has handed in.
fn open_result() -> BrowserTab {
  tab = open_tab("/")
  play(tab, [:pass, :pass])
  start_exam(tab)
  for _ in 0..5 { tab.press("p") }
  hand_in(tab)
  tab
}

test "a roll's verdict and a test's both stay open, and N leaves just the one that she sees" {
  tab = open_result()
  tab.click(css(".samples li:nth-child(5) button"))
  for control in ["Inspect", "Sample 1: A fault got past you", "Sign-off"] { tab.click(control) }
  expect is_at_verdict(tab, "Sample 5 of 20")
  tab.press("n")
  expect tab.is_visible("Your latest test")

  tab.click("Inspect")
  expect is_at_verdict(tab, "Sample 1 of 7")
  tab.press("n")
  expect tab.is_visible("Sample 3 of 7") and tab.is_visible("Pass the cloth")
}

test "an answer in her roll closes the test's verdict" {
  tab = open_result()
  tab.click(css(".samples li:nth-child(5) button"))
  for control in ["Inspect", "Pass the cloth", "Sign-off"] { tab.click(control) }
  expect tab.is_visible("Your latest test")
}

test "a test's verdict can stay open at a sample that her roll doesn't reach" {
  tab = open_tab("/")
  start_exam(tab)
  tab.click("Sample 20: unanswered")
  tab.press("p")
  hand_in(tab)
  tab.click(css(".samples li:nth-child(20) button"))
  for _ in 0..2 {
    tab.click("Inspect")
    expect tab.is_visible("Sample 1 of 7") and tab.is_visible("Pass the cloth")
    tab.click("Sign-off")
    expect is_at_verdict(tab, "Sample 20 of 20")
  }
}

test "N only deals the next roll at the report" {
  tab = open_tab("/")
  play(tab, [Answer.pass; 7])
  at_report = tab.stored(:unsent, "trainee")
  for screen in ["Sign-off", "Record", "Practice loom"] {
    tab.click(screen)
    tab.press("n")
    expect tab.stored(:unsent, "trainee") == at_report
  }

  start_exam(tab)
  tab.press("n")
  hand_in(tab)
  tab.press("n")
  tab.click("Inspect")
  expect tab.is_visible("The end of the roll")
  tab.press("n")
  expect tab.texts(css("h2"))[0].starts_with("Sample 1 of")
}

test "her roll's ticket waits for a test, and the test's own ticket isn't an answer" {
  tab = open_tab("/")
  mark(tab, 18, 7)
  tab.click("Broken end")
  start_exam(tab)
  expect drawn_mark(tab) is none and tab.attribute("Broken end", "aria-pressed") == "false"

  mark(tab, 2, 3)
  tab.click("Missed pick")
  expect tab.is_visible("“Pick 4 was missed.”") and not tab.has_text(css(".ticket"), "change")
  tab.click("Hand in")
  expect tab.texts(css("dialog p"))
    == ["20 samples are unanswered. You can't be signed off without answering all 20."]
  tab.click("Hand it in")
  expect tab.texts(css(".samples small"))[0] == "Unanswered"

  tab.click("Inspect")
  expect tab.is_visible("“End 19 has broken.”")
  tab.press("t")
  expect tab.texts(css("#verdict h3")) == ["Well read"]
}
