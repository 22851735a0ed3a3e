import test_tabs { BrowserTab, css, wait }
import ./fixtures { sample_of, twill }
import ./loom { Fault }
import ./page_fixtures { dots, drawn_mark, drawn_rows, mark, open_roll, rows_in, small_samples }
import ./patterns { Pattern }

with test_tabs

fn click_crossing(tab: BrowserTab, end: Int, pick: Int) {
  tab.point_at(css("#sample"), F64(end * 10 + 8), F64(pick * 10 + 8))
  tab.pointer_down()
  tab.pointer_up()
  wait(1s)
}

test "a click marks the crossing under the pointer, and another click moves the mark" {
  tab = open_roll()
  expect drawn_mark(tab) is none
  click_crossing(tab, 4, 1)
  expect drawn_mark(tab) == (4, 1)
  click_crossing(tab, 0, 3)
  expect drawn_mark(tab) == (0, 3)
  tab.press("right")
  expect drawn_mark(tab) == (1, 3)
}

test "a click marks the right crossing when the cloth is zoomed in, and a drag marks nothing" {
  tab = open_roll()
  tab.click("Zoom in")
  wait(1s)
  tab.point_at(css(".cloth"), 300.0, 200.0)
  tab.pointer_down()
  tab.point_at(css(".cloth"), 340.0, 230.0)
  tab.pointer_up()
  wait(1s)
  expect drawn_mark(tab) is none
  click_crossing(tab, 2, 1)
  expect drawn_mark(tab) == (2, 1)
}

test "the arrow keys start a mark in the middle, and it stops at the edge" {
  tab = open_roll()
  tab.press("left")
  expect drawn_mark(tab) == (3, 2)
  for _ in 0..5 { tab.press("right") }
  for _ in 0..5 { tab.press("up") }
  expect drawn_mark(tab) == (5, 0)
}

test "the glass is centered on the mark, and its buttons move it" {
  tab = open_roll()
  tab.press("left")
  tab.click("Move the mark left")
  tab.click("Move the mark down")
  expect drawn_mark(tab) == (2, 3) and drawn_mark(tab, "glass") == (2, 3)
  expect tab.attribute(css("#glass"), "viewBox") == "-20 10 90 50"
  expect tab.attribute(css("#glass .warp .body"), "d")
    == tab.attribute(css("#sample .warp .body"), "d")
}

test "the fixer can't be told until there's both a mark and a cause" {
  tab = open_roll()
  tab.click("Misdrawn end")
  tab.press("t")
  expect tab.is_disabled("Tell the loom fixer") and tab.is_visible("Nothing is marked yet.")
  mark(tab, 4, 1)
  expect tab.is_enabled("Tell the loom fixer") and tab.is_visible("“End 5 is on the wrong shaft.”")
}

test "the cause says which of the mark's two threads she means" {
  tab = open_roll()
  outlines = [css("#sample .end-outline"), css("#sample .pick-outline")]
  mark(tab, 4, 1)
  expect tab.is_visible("End 5, pick 2. Now pick a cause.")
  expect outlines.map(outline => tab.count(outline)) == [1, 1]
  tab.press("1")
  expect outlines.map(outline => tab.count(outline)) == [1, 0]
  tab.press("2")
  expect outlines.map(outline => tab.count(outline)) == [0, 1]
  expect tab.is_visible("“Pick 2 was missed.”")
}

test "the next sample starts with an empty ticket, even after a pass with a mark left on it" {
  tab = open_roll()
  mark(tab, 4, 1)
  tab.press("1")
  tab.click("Pass the cloth")
  tab.press("left")
  tab.click("Next sample")
  expect drawn_mark(tab) is none and tab.attribute("Broken end", "aria-pressed") == "false"
}

test "the pattern card shows the draft and the flawless cloth, and gives nothing away" {
  tab = open_roll()
  expect dots(tab, "#card .threading") == [(0, 0), (1, 1), (2, 2), (3, 3), (4, 0), (5, 1)]
  expect dots(tab, "#card .lifting")
    == [(0, 0), (1, 0), (1, 1), (2, 1), (2, 2), (3, 2), (0, 3), (3, 3)]
  expect dots(tab, "#card .threading", ".gone").is_empty()
  expect drawn_rows(tab, "card") == ["||--||", "-||--|", "--||--", "|--||-"]
}

test "the arrow keys still move the mark when the cloth is zoomed in" {
  tab = open_roll()
  tab.click("Zoom in")
  wait(1s)
  click_crossing(tab, 2, 1)
  tab.press("right")
  expect drawn_mark(tab) == (3, 1)
}

test "the picture beside each cause shows that cause" {
  tab = open_roll()
  pictured = [1, 2, 3].map(at => rows_in(tab, ".causes button:nth-child({at})"))
  has_end = pictured.map(rows => rows.any(row => row[12] == '|'))
  has_pick = pictured.map(rows => rows[7].has('-'))
  expect has_end == [false, true, true] and has_pick == [true, false, true]
  expect pictured[2][7] == "||--||--||---|--||--||--|"
}

// All that the bench shows of a sample, apart from which threads are on top.
fn all_but_the_cloth(fault: Fault?) -> List<Text> {
  tab = open_roll([sample_of(twill(), fault)] + small_samples())
  mark(tab, 1, 2)
  colors = ["warp", "weft", "binding"].map(yarn => {
    tab.attribute(css("#sample .{yarn}"), "stroke") else panic("no color")
  })

  shown = [tab.screen(), "{tab.count(css("main *"))} elements"] + colors + drawn_rows(tab, "card")
  tab.close()
  shown
}

test "nothing but the cloth tells a flawed sample from a flawless one" {
  fault = each(Fault.broken_end(1, 1), Fault.missed_pick(2), Fault.misdraw(1, 3))
  expect all_but_the_cloth(fault) == all_but_the_cloth(none)
}

test "the pile is drawn at one scale above and below the border, and fills both strips" {
  tab = open_roll()
  tab.resize(each(320, 360, 1280), 800)
  for place in ["first", "last"] {
    strip = tab.bounding_box(css(".cloth .pile:{place}-child"))
    loops = tab.bounding_box(css(".cloth .pile:{place}-child rect"))
    expect (loops.width - tab.bounding_box(css("#sample")).width).abs() < 1.0
    expect (loops.y - strip.y).abs() < 1.0 and loops.height >= strip.height
  }
}

test "the card's numbers can be read on eight shafts, and stay on the card" {
  tab = open_roll([sample_of(Pattern.star.border(6), none, grade: 6)] + small_samples())
  tab.resize(each(320, 360, 520, 840, 1280), 800)
  expect tab.texts(css("#card text")) == ["1", "2", "3", "4", "5", "6", "7", "8"]
  card = tab.bounding_box(css(".pattern-card"))
  var right_of_last = card.x
  for shaft in 1..=8 {
    number = tab.bounding_box(css("#card text", text: "{shaft}"))
    expect number.height >= 14.0  // That's a line of 12-pixel type.
    expect number.x >= right_of_last and number.y >= card.y
    right_of_last = number.x + number.width
  }

  expect right_of_last <= card.x + card.width and not tab.overflows_horizontally(css("html"))
}

test "on a laptop the card is much smaller than the sample, with its words beside it" {
  pattern = each(Pattern.twill, Pattern.star)
  tab = open_roll([sample_of(pattern.border(1), none)] + small_samples())
  tab.resize(1280, each(720, 900))
  [sample, card, plan, words] = ["#sample", ".pattern-card", "#card", ".pattern-card h3"].map(
    part => tab.bounding_box(css(part))
  ) else panic("there are four")
  expect card.height < 0.65 * sample.height and plan.width < 0.5 * sample.width
  expect words.x >= plan.x + plan.width and words.y < plan.y + plan.height
  expect 14.0 <= tab.bounding_box(css("#card text", text: "1")).height <= 22.0
}
