import test_tabs { css, open_blank_tab, open_tab, wait }
import ./page_fixtures { drawn_mark, drawn_rows, open_roll }

with test_tabs

test "the sample is drawn with its fault" {
  expect drawn_rows(open_roll(), "sample") == ["||--||", "--|--|", "--||--", "|--||-"]
}

test "a newcomer's first sample has a broken end" {
  rows = drawn_rows(open_tab("/"), "sample")
  expect rows.size == 15 and rows.all(row => row.size == 25)
  expect rows[3..].all(row => row[18] == '-')
}

test "the arrow keys change tabs without moving the mark" {
  tab = open_roll()
  tab.press_in("Inspect", "right")
  expect tab.is_visible("Make a fault yourself")
  tab.press("left")
  expect tab.is_visible("Nothing is marked yet.")
}

test "every screen fits a small phone" {
  tab = open_tab("/")
  tab.resize(340, 640)
  page = css("html")
  expect not tab.overflows_horizontally(page)
  for _ in 0..7 {
    tab.press("p")
    expect not tab.overflows_horizontally(page)
    tab.press("n")
  }

  for screen in ["Practice loom", "Record", "Inspect"] {
    tab.click(screen)
    expect not tab.overflows_horizontally(page)
  }
}

test "on a phone, a finger makes the mark, and the verdict is brought into view" {
  tab = open_blank_tab()
  tab.add_touch_screen()
  tab.resize(360, 600)
  tab.visit("/")
  cloth = tab.bounding_box(css("#sample"))
  expect tab.bounding_box("Zoom in").y >= cloth.y + cloth.height

  tab.finger_down(css("#sample"), 185.0, 75.0)
  tab.finger_up()
  wait(1s)
  expect drawn_mark(tab) == (18, 7)
  tab.tap("Broken end")
  wait(1s)
  tab.tap("Tell the loom fixer")
  wait(1s)
  expect tab.texts(css("#verdict h3")) == ["Well read"]
  expect 0.0 <= tab.bounding_box(css("#verdict h3")).y < 300.0
}
