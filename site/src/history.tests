import test_tabs { BrowserTab, css, open_tab }
import ./fixtures { reject }
import ./page_fixtures {
  hand_in, open_roll, play, rows_in, saved_in, small_samples, start_exam, table_rows, tallies,
}
import ./sample { Sample }

with test_tabs

test "a newcomer's record is empty" {
  tab = open_tab("/")
  tab.click("Record")
  expect tab.has_text(css(".history"), "There's nothing here yet.")
  expect tab.texts(css(".ladder small"))
    == [25, 30, 35, 40, 45, 50].map(ends => "{ends} threads wide")
  for level in 1..=6 {
    expect rows_in(tab, ".ladder li:nth-child({level})")[0].size == 20 + 5 * level
  }
}

test "the record shows how each cause has been read, and lasts through a reload" {
  tab = open_roll(small_samples() + small_samples() + small_samples(), level: 3)
  play(tab, [reject(:missed_pick, 1, 0), reject(:misdraw, 0, 0), reject(:missed_pick, 0, 2), :pass])
  play(tab, [
    reject(:missed_pick, 1, 0), reject(:misdraw, 0, 0), reject(:missed_pick, 0, 1),
    reject(:broken_end, 2, 0),
  ])
  play(tab, [reject(:misdraw, 1, 0), :pass, reject(:missed_pick, 0, 2)])
  tab.reload()
  tab.click("Record")
  expect tallies(tab) == [3, 4, 1, 1, 2]
  expect table_rows(tab) == [
    "Broken end | Missed pick ×2, Misdrawn end ×1 | 0 | 0 | 0 | 0",
    "Missed pick | Nothing | 2 | 1 | 0 | 0",
    "Misdrawn end | Nothing | 1 | 0 | 1 | 2",
  ]
  expect tab.has_text(css(".ladder [aria-current] b"), "Level 3")
}

test "starting over asks first" {
  tab = open_roll(level: 4)
  tab.click("Pass the cloth")
  tab.click("Record")
  tab.click("Start over")
  tab.click("Cancel")
  expect tab.is_visible("Level 4 of 6") and tallies(tab) == [0, 0, 1, 0, 0]
  tab.click("Start over")
  tab.click("Erase my record")
  expect tab.is_visible("Level 1 of 6") and tab.count(css(".tallies")) == 0
  tab.click("Inspect")
  expect tab.is_visible("Sample 1 of 7") and tab.is_visible("Pass the cloth")
}

test "starting over welcomes her again, and deals a fresh roll each time" {
  tab = open_tab("/")
  var rolls = Set<List<Sample>>()
  tab.click("Pass the cloth")
  rolls.add(saved_in(tab).roll.samples)
  for _ in 0..4 {
    for control in ["Record", "Start over", "Erase my record", "Inspect"] { tab.click(control) }
    expect tab.is_visible("Level 1 of 6") and tab.is_visible("Sample 1 of 7")
    expect tab.has_text(css("main"), "You're the new inspector")
    tab.click("Pass the cloth")
    rolls.add(saved_in(tab).roll.samples)
  }

  expect rolls.size == 5
}

test "starting over erases her tests and says so, even if they're all that she has done" {
  tab = open_tab("/")
  start_exam(tab)
  hand_in(tab)
  for control in ["Record", "Start over"] { tab.click(control) }
  expect tab.has_text(css("dialog"), "erases your record and your sign-off tests")
  for control in ["Erase my record", "Sign-off"] { tab.click(control) }
  expect saved_in(tab).results.is_empty() and tab.is_enabled("Start a test")
}

test "the question about starting over goes when another window starts a test" {
  (first, second) = (open_roll(), open_tab("/"))
  for control in ["Pass the cloth", "Record", "Start over"] { second.click(control) }
  expect second.is_visible("Erase my record")
  start_exam(first)
  expect not second.is_visible("Erase my record") and second.is_visible("Sample 1 of 20")
}
