// The pictures of the causes, in everyone's first roll. `mark` counts threads from 0, and a
// DrawnPicture from 1.
import test_tabs { BrowserTab, css, open_tab, wait }
import ./fixtures { rows_of }
import ./loom { Fault }
import ./page_fixtures {
  DrawnPicture, diagnose, drawn_rows, hand_in, mark, open_small_exam, drawn_pictures, play,
  yarns_in,
}
import ./patterns { Pattern }
import ./trainee { Trainee }

with test_tabs

// She has passed the samples before this one, which counts from 1 as the page does.
fn open_first_roll_at(number: Int) -> BrowserTab {
  tab = open_tab("/")
  for _ in 1..number { play(tab, [:pass]) }
  tab
}

fn is_indigo_twill(shown: [DrawnPicture]) -> Bool {
  shown.all(picture => picture.yarns.starts_with("rgb(39 67 127) rgb(244 236 216)"))
    and covers(shown, (9, 17), (5, 11))
    and shown.map(picture => picture.outline) == ["end 13", "pick 8", "end 13"]
    and shown.map(picture => picture.rows[3]) == ["||---|--|", "|||||||||", "||---|--|"]
    and shown.map(picture => end_of(picture.rows, 4)) == ["-------", "--||--|", "||--||-"]
}

fn covers(shown: [DrawnPicture], ends: (Int, Int), picks: (Int, Int)) -> Bool {
  shown.all(picture => picture.ends == ends and picture.picks == picks)
}

fn end_of(rows: [Text], at: Int) -> Text { rows.map(row => row[at..at + 1]).join("") }

// The part of the cloth with this id that the picture covers.
fn same_part(tab: BrowserTab, id: Str, picture: DrawnPicture) -> List<Text> {
  rows = drawn_rows(tab, id)[picture.picks.0 - 1..picture.picks.1]
  rows.map(row => row[picture.ends.0 - 1..picture.ends.1])
}

test "a mark turns the twill into each diagnosis, as her answer will be woven" {
  tab = open_first_roll_at(4)
  expect tab.is_visible("Twill in madder, 25 threads wide") and is_indigo_twill(drawn_pictures(tab))
  mark(tab, 12, 7)
  shown = drawn_pictures(tab)
  expect shown.all(picture => picture.yarns == yarns_in(tab, "#sample"))
  expect covers(shown, (9, 17), (5, 11))
  expect shown.map(picture => picture.outline) == ["end 13", "pick 8", "end 13"]
  expect end_of(shown[0].rows, 4) == "-------" and shown[1].rows[3] == "|||||||||"
  expect end_of(shown[2].rows, 4) == "|--||--"

  at = each(0..3)
  for key in ["{at + 1}", "t"] { tab.press(key) }
  expect same_part(tab, "woven", shown[at]) == shown[at].rows
}

test "they follow the mark, but not the cause or the zoom, and nothing is saved" {
  tab = open_first_roll_at(4)
  saved = tab.stored(:unsent, "trainee")
  mark(tab, 12, 7)
  if each(true, false) { tab.press("right") } else { tab.click("Move the mark right") }
  shown = drawn_pictures(tab)
  expect covers(shown, (10, 18), (5, 11))
  expect shown.map(picture => picture.outline) == ["end 14", "pick 8", "end 14"]
  for control in ["Broken end", "Missed pick", "Misdrawn end", "Zoom in"] {
    tab.click(control)
    wait(1s)
    expect drawn_pictures(tab) == shown
  }

  expect saved is not none and tab.stored(:unsent, "trainee") == saved
}

test "at a corner they shift inward, so that they're all border" {
  tab = open_first_roll_at(2)
  expect tab.is_visible("Chevron in henna, 25 threads wide")
  mark(tab, 0, 0)
  expect covers(drawn_pictures(tab), (1, 9), (1, 7))
  expect drawn_pictures(tab).map(picture => picture.outline) == ["end 1", "pick 1", "end 1"]
  mark(tab, 24, 14)
  expect covers(drawn_pictures(tab), (17, 25), (9, 15))
  expect drawn_pictures(tab).map(picture => picture.outline) == ["end 25", "pick 15", "end 25"]
}

test "the sample's missed pick is only in the picture of a missed pick" {
  tab = open_first_roll_at(5)
  mark(tab, 12, 10)
  shown = drawn_pictures(tab)
  expect covers(shown, (9, 17), (8, 14)) and shown[1].rows[3] == "|||||||||"
  for picture in [shown[0], shown[2]] {
    expect [9, 12, 17].all(end => picture.rows[3][end - 9] == '-')
  }
}

test "in a roll, the right cause's picture has the sample's own break or shaft" {
  (number, end, at) = each((1, 18, 0), (3, 5, 2), (6, 6, 0))
  tab = open_first_roll_at(number)
  mark(tab, end, 3)
  shown = drawn_pictures(tab)
  expect shown.filter(picture => picture.rows == same_part(tab, "sample", picture)) == [shown[at]]
  for key in ["{at + 1}", "t"] { tab.press(key) }
  expect same_part(tab, "woven", shown[at]) == shown[at].rows
}

test "a misdrawn end's picture isn't flawless, though the first shaft only shows in the bands" {
  tab = open_first_roll_at(3)
  mark(tab, 0, 7)
  shown = drawn_pictures(tab)[2]
  sample = same_part(tab, "sample", shown)
  expect covers([shown], (1, 9), (5, 11)) and end_of(shown.rows, 0).has('|')
  for at in 0..9 {
    expect (end_of(shown.rows, at) != end_of(sample, at)) == (at == 0)
  }

  for key in ["3", "t"] { tab.press(key) }
  expect same_part(tab, "woven", shown) == shown.rows
}

test "on the wrong end of that basket, her answer's shaft depends on the pick that she marks" {
  (pick, shaft, rings) = each((7, 2, 15), (1, 1, 8))
  tab = open_first_roll_at(3)
  diagnose(tab, "Misdrawn end", 0, pick)
  expect tab.texts(css("#verdict h3")) == ["Right cause, wrong thread"]
  expect drawn_rows(tab, "woven") == rows_of(Pattern.basket.border(1), Fault.misdraw(0, shaft))
  expect tab.is_visible("The two cloths differ at {rings} ringed crossings.")
}

test "her right diagnosis of that basket still matches it, wherever on the end she marks" {
  tab = open_first_roll_at(3)
  mark(tab, 5, each(1, 7))
  shown = drawn_pictures(tab)[2]
  expect shown.rows == same_part(tab, "sample", shown)
  for key in ["3", "t"] { tab.press(key) }
  expect tab.is_visible("Well read")
}

test "in a test, the picture of that basket's misdrawn end isn't flawless" {
  basket = Trainee(101).roll.samples[2]
  expect basket.fault is some(:misdraw(5, _))
  tab = open_small_exam(shift: 3, first: basket)
  mark(tab, 5, 7)
  shown = drawn_pictures(tab)[2]
  flawless = rows_of(basket.draft, none)[4..11]
  expect covers([shown], (2, 10), (5, 11)) and end_of(shown.rows, 4) != end_of(flawless, 5)
}

test "the practice loom keeps the twill, and so does the next sample until she marks it" {
  tab = open_first_roll_at(1)
  mark(tab, 18, 7)
  marked = drawn_pictures(tab)
  tab.click("Practice loom")
  for end in ["1", "19"] {
    tab.type("End", end)
    expect is_indigo_twill(drawn_pictures(tab))
  }

  tab.click("Inspect")
  expect drawn_pictures(tab) == marked and not is_indigo_twill(marked)
  for control in ["Broken end", "Tell the loom fixer", "Next sample"] { tab.click(control) }
  expect is_indigo_twill(drawn_pictures(tab))
  tab.press("left")
  expect drawn_pictures(tab).all(picture => picture.yarns == yarns_in(tab, "#sample"))
}

const only_examples =
  "In a test, each picture is just an example of its cause. The right one may not match the sample."

test "each sample of a test says that its pictures are only examples, and no other screen does" {
  tab = open_small_exam()
  tab.resize(360, 640)
  for number in 1..=20 {
    expect tab.is_visible("Sample {number} of 20")
    for key in ["left", "3", "t"] {
      expect tab.texts(css(".ticket .examples")) == [only_examples]
      expect not tab.overflows_horizontally(css("html"))
      tab.press(key)
    }
  }

  hand_in(tab)
  for screen in ["Inspect", "Practice loom"] {
    tab.click(screen)
    expect tab.is_visible("Misdrawn end") and not tab.has_text(css("main"), "example")
  }
}
