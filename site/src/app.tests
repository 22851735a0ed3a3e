import test_tabs { open_tab }
import ./page_fixtures { drawn_rows, open_roll }

with test_tabs

test "the sample is drawn with its fault" {
  expect drawn_rows(open_roll(), "sample") == ["||--||", "--|--|", "--||--", "|--||-"]
}

test "a newcomer's first sample has a broken end" {
  rows = drawn_rows(open_tab("/"), "sample")
  expect rows.size == 15 and rows.all(row => row.size == 25)
  expect rows[3..].all(row => row[18] == '-')
}

test "the arrow keys change tabs without moving the mark" {
  tab = open_roll()
  tab.press_in("Inspect", "right")
  expect tab.is_visible("Make a fault yourself")
  tab.press("left")
  expect tab.is_visible("Nothing is marked yet.")
}
