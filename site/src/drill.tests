import test_tabs { BrowserTab, css, open_tab }
import ./fixtures { reject, sample_of, twill }
import ./loom { Fault }
import ./page_fixtures {
  expect_numbered_samples, diagnose, drawn_mark, drawn_rows, mark, numbers_in, open_roll, play,
  rows_in, small_samples, tallies,
}
import ./verdict { Answer }

with test_tabs

fn play_perfectly(tab: BrowserTab) {
  play(tab, [reject(:broken_end, 1, 0), :pass, reject(:missed_pick, 0, 2), reject(:misdraw, 2, 0)])
}

fn heading(tab: BrowserTab) -> Text { tab.texts(css("h2")).join("") }
fn level(tab: BrowserTab) -> Text { tab.texts(css("#level")).join("") }

test "a cleared roll leads to finer cloth" {
  tab = open_roll()
  play_perfectly(tab)
  expect tab.is_visible("You move up to level 2") and level(tab) == "Level 2 of 6"
  expect tallies(tab) == [3, 0, 0, 1, 0] and tab.count(css(".due")) == 0
  tab.click("Start the next roll")
  expect heading(tab) == "Sample 1 of 7" and level(tab) == "Level 2 of 6"
  expect drawn_rows(tab, "sample")[0].size == 30
}

test "the top level can be cleared, and played again" {
  tab = open_roll(level: 6)
  play_perfectly(tab)
  expect tab.is_visible("You've cleared the top level")
  tab.press("n")
  expect heading(tab) == "Sample 1 of 7" and level(tab) == "Level 6 of 6"
}

test "rejecting every sample doesn't raise her level, though she catches every fault" {
  tab = open_roll()
  play(tab, [
    reject(:broken_end, 1, 0), reject(:broken_end, 1, 0), reject(:missed_pick, 0, 2),
    reject(:broken_end, 2, 0),
  ])
  expect tab.is_visible("You stay at level 1") and level(tab) == "Level 1 of 6"
  expect tab.has_text(css("#summary"), "You raised 1 false alarm, and missed or misread 0 faults.")
  expect tallies(tab) == [3, 0, 0, 0, 1]
}

test "the report lists each sample, and counts misses apart from misreadings" {
  tab = open_roll()
  play(tab, [:pass, :pass, reject(:missed_pick, 0, 3), :pass])
  expect tallies(tab) == [0, 1, 2, 1, 0]
  expect tab.texts(css(".tallies h3")) == ["3 flawed samples", "1 flawless sample"]
  expect tab.has_text(css("#summary"), "You raised 0 false alarms, and missed or misread 3 faults.")
  expect tab.texts(css(".samples b")) == ["Broken end", "Flawless", "Missed pick", "Misdrawn end"]
  expect tab.texts(css(".samples .right small")) == ["Rightly passed"]
  expect rows_in(tab, ".samples li:nth-child(3)") == ["||--||", "-||--|", "||||||", "|--||-"]
  expect tab.count(css(".verdict-tags .right")) == 1
  expect tab.attribute(css(".verdict-tags .right"), "aria-label") == "Sample 2: Rightly passed"

  tab.click(css(".samples li:nth-child(3) button"))
  expect heading(tab) == "Sample 3 of 4" and tab.is_visible("“Pick 4 was missed.”")
  tab.click("See the report")
  expect heading(tab) == "The end of the roll"
}

test "the report numbers its samples" {
  tab = open_tab("/")
  for _ in 0..7 { play(tab, [:pass]) }
  expect_numbered_samples(tab, 7)
}

test "confused causes return in finer, fainter cloth, with flawless samples among them" {
  tab = open_roll()
  play(tab, [reject(:missed_pick, 1, 0), :pass, :pass, reject(:misdraw, 2, 0)])
  expect tab.texts(css(".due"))
    == ["The next roll ends with a second look at a broken end and a missed pick, in finer cloth."]

  tab.click("Start the next roll")
  second_look = "Second look, in finer cloth"
  for _ in 0..7 {
    expect not tab.is_visible(second_look) and drawn_rows(tab, "sample")[0].size == 25
    expect brightest_channel(tab) > 235
    play(tab, [:pass])
  }

  while heading(tab) != "The end of the roll" {
    expect tab.is_visible(second_look) and drawn_rows(tab, "sample")[0].size == 30
    expect brightest_channel(tab) < 225
    play(tab, [:pass])
  }

  expect Set.of(tab.texts(css(".samples b"))[7..])
    == Set.of<Text>(["Broken end", "Missed pick", "Flawless"])
}

test "causes that she confuses in a second look return in cloth that's finer still" {
  tab = open_roll([sample_of(twill(), Fault.broken_end(1, 1), grade: 2)] + small_samples())
  diagnose(tab, "Misdrawn end", 1, 0)
  expect tab.has_text(css("#verdict"), "again in the next roll, in finer cloth.")
  tab.press("n")
  play(tab, [:pass, :pass, :pass, :pass])
  tab.click("Start the next roll")
  play(tab, [Answer.pass; 7])
  expect level(tab) == "Level 1 of 6" and drawn_rows(tab, "sample")[0].size == 35
}

test "she isn't promised finer cloth when there's none" {
  tab = open_roll([sample_of(twill(), Fault.broken_end(1, 1), grade: 7)] + small_samples())
  diagnose(tab, "Misdrawn end", 1, 0)
  expect tab.has_text(css("#verdict"), "again in the next roll, in cloth as fine as this.")
}

fn brightest_channel(tab: BrowserTab) -> Int {
  numbers_in(tab.attribute(css("#sample .weft"), "stroke") else "").max() else panic("no color")
}

test "she can look back at a verdict without losing her mark, or answering twice" {
  tab = open_roll()
  play(tab, [:pass])
  mark(tab, 4, 1)
  tab.click("Sample 1: A fault got past you")
  tab.press("p")
  expect heading(tab) == "Sample 1 of 4"
  tab.press("n")
  expect heading(tab) == "Sample 2 of 4" and drawn_mark(tab) == (4, 1)
}

test "a reload neither takes an answer back nor deals a new roll" {
  tab = open_roll()
  tab.click("Pass the cloth")
  tab.reload()
  expect heading(tab) == "Sample 2 of 4" and tab.is_visible("Sample 1: A fault got past you")
}

test "an answer in another tab clears the mark that was made for that sample" {
  tab = open_roll()
  mark(tab, 1, 0)
  tab.click("Broken end")
  other = open_tab("/")
  diagnose(other, "Broken end", 1, 0)
  expect heading(tab) == "Sample 2 of 4" and drawn_mark(tab) is none
  expect tab.is_disabled("Tell the loom fixer")
}

test "holding a key down doesn't skip the report" {
  tab = open_roll()
  play(tab, [:pass, :pass, :pass])
  tab.press("p")
  key = each("n", "enter")
  tab.key_down(key)
  tab.key_repeat(key)
  expect heading(tab) == "The end of the roll"
}

test "holding N down with Caps Lock on doesn't skip the report" {
  tab = open_roll()
  play(tab, [:pass, :pass, :pass])
  tab.press("p")
  tab.key_down("N")
  expect heading(tab) == "The end of the roll"
  tab.key_repeat("N")
  expect heading(tab) == "The end of the roll"
}

test "a double click doesn't skip the report" {
  tab = open_roll()
  play(tab, [:pass, :pass, :pass])
  tab.press("p")
  _ = tab.bounding_box("See the report")  // Where the second click lands depends on the layout.
  tab.double_click("See the report")
  expect heading(tab) == "The end of the roll"
}

test "a false alarm on a second look isn't a miss, in the report or on her record" {
  tab = open_roll()
  play(tab, [
    reject(:missed_pick, 1, 0), :pass, reject(:missed_pick, 0, 2), reject(:broken_end, 2, 0),
  ])
  tab.click("Start the next roll")
  while heading(tab) != "The end of the roll" {
    for key in ["left", "2", "t", "n"] { tab.press(key) }
  }

  causes = tab.texts(css(".samples b"))
  flawless = causes.count(cause => cause == "Flawless")
  expect causes[7..].has("Flawless") and level(tab) == "Level 2 of 6"
  expect tallies(tab)[2..] == [0, 0, flawless]
  tab.click("Record")
  expect tallies(tab)[2..] == [0, 1, flawless]
}

fn saved(tab: BrowserTab) -> Text {
  tab.stored(:unsent, "trainee") else panic("nothing is saved")
}

test "her record is kept when the next roll starts, and looking around changes nothing" {
  tab = open_roll()
  play(tab, [:pass, reject(:broken_end, 1, 0), reject(:missed_pick, 0, 2), :pass])
  tab.click("Start the next roll")
  before = saved(tab)
  mark(tab, 3, 3)
  for control in ["Missed pick", "Practice loom", "Misdrawn end", "Record"] { tab.click(control) }
  expect tallies(tab) == [1, 0, 2, 0, 1] and saved(tab) == before
}

test "a fault that she passes in the first roll gets a second look, though she moves up" {
  tab = open_tab("/")
  play(tab, [reject(:broken_end, 18, 7), :pass])
  tab.press("p")
  expect tab.has_text(css("#verdict"), "You'll see a misdrawn end again in the next roll.")
  tab.press("n")
  play(tab, [:pass, reject(:missed_pick, 12, 10), reject(:broken_end, 6, 7), :pass])
  expect tab.is_visible("You move up to level 2")
  expect tab.texts(css(".due"))
    == ["The next roll ends with a second look at a misdrawn end, in finer cloth."]

  tab.click("Start the next roll")
  var widths = List<Int>()
  while heading(tab) != "The end of the roll" {
    widths.push(drawn_rows(tab, "sample")[0].size)
    play(tab, [:pass])
  }

  expect widths[..7] == [30; 7] and widths[7..].all(width => width == 35)
  expect tab.texts(css(".samples b"))[7..].sorted() is ["Flawless", "Misdrawn end"]
    | ["Flawless", "Flawless", "Misdrawn end"]
}
