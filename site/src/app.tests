import test_tabs { TabStorageArea, css, open_blank_tab, open_tab, wait }
import ./page_fixtures { diagnose, drawn_mark, drawn_rows, open_roll, open_saved }

with test_tabs

test "the sample is drawn with its fault" {
  expect drawn_rows(open_roll(), "sample") == ["||--||", "--|--|", "--||--", "|--||-"]
}

test "a newcomer's first sample has a broken end" {
  tab = open_tab("/")
  expect tab.is_visible("Bulbul chashm in indigo, 25 threads wide")
  rows = drawn_rows(tab, "sample")
  expect rows.size == 15 and rows.all(row => row.size == 25)
  expect rows[3..].all(row => row[18] == '-')
}

test "she marks that end by the arrow keys, and is only right if she says that it broke" {
  (key, headline, difference) = each(
    ("1", "Well read", "are the same at every crossing"),
    ("3", "Wrong cause", "differ at 10 ringed crossings"),
  )
  tab = open_tab("/")
  for _ in 0..7 { tab.press("right") }
  expect tab.is_visible("End 19, pick 8. Now pick a cause.")
  tab.press(key)
  tab.press("t")
  expect tab.texts(css("#verdict h3")) == [headline] and tab.is_visible("End 19 broke at pick 4.")
  expect tab.is_visible("The two cloths {difference}.")
}

test "the arrow keys change tabs without moving the mark" {
  tab = open_roll()
  tab.press_in("Inspect", "right")
  expect tab.is_visible("Make a fault yourself")
  tab.press("left")
  expect tab.is_visible("Nothing is marked yet.")
}

test "every screen fits a small phone" {
  tab = open_tab("/")
  tab.resize(340, 640)
  page = css("html")
  expect not tab.overflows_horizontally(page)
  for _ in 0..7 {
    tab.press("p")
    expect not tab.overflows_horizontally(page)
    tab.press("n")
  }

  for screen in ["Practice loom", "Record", "Sign-off", "Inspect"] {
    tab.click(screen)
    expect not tab.overflows_horizontally(page)
  }
}

test "on a phone, a finger makes the mark, and the verdict is brought into view" {
  tab = open_blank_tab()
  tab.add_touch_screen()
  tab.resize(360, 600)
  tab.visit("/")
  cloth = tab.bounding_box(css("#sample"))
  expect tab.bounding_box("Zoom in").y >= cloth.y + cloth.height

  tab.finger_down(css("#sample"), 185.0, 75.0)
  tab.finger_up()
  wait(1s)
  expect drawn_mark(tab) == (18, 7)

  // This just brings both buttons into view. Otherwise each tap would scroll its own to the same
  // spot, and they could be taken for a double tap, since `wait` doesn't move a tap's time stamp.
  tab.scroll_by(css("html"), 0.0, 490.0)
  tab.tap("Broken end")
  wait(1s)
  tab.tap("Tell the loom fixer")
  wait(1s)
  expect tab.texts(css("#verdict h3")) == ["Well read"]
  expect 0.0 <= tab.bounding_box(css("#verdict h3")).y < 300.0
}

test "a newcomer is told what to do, until her first answer" {
  tab = open_tab("/")
  expect tab.has_text(css("main"), "You're the new inspector")
  diagnose(tab, "Broken end", 18, 7)
  expect not tab.has_text(css("main"), "You're the new inspector")
}

test "the keys are listed, and the mark can be moved by them after a change of tab" {
  tab = open_roll()
  tab.click("Keyboard shortcuts")
  expect tab.has_text(css("details"), "Tell the loom fixer")
  tab.click("Inspect")
  tab.point_at(css("#sample"), 15.0, 15.0)
  tab.pointer_down()
  tab.pointer_up()
  tab.press("right")
  expect drawn_mark(tab) == (2, 1)
}

test "a save that can't be read is reported, and the drill starts afresh" {
  damaged = each("\{", `{"roll": {"level": 6, "samples": []}, "record": {}}`)
  tab = open_saved(damaged, area: each(TabStorageArea.unsent, TabStorageArea.local))
  expect tab.has_text(css("main"), "couldn't be read") and tab.is_visible("Level 1 of 6")
  tab.click("Pass the cloth")
  expect tab.is_visible("A fault got past you")
    and not tab.has_text(css("main"), "couldn't be read")
}

test "the drill goes on when nothing can be saved" {
  tab = open_roll()
  tab.set_storage_full(true)
  tab.click("Pass the cloth")
  expect tab.is_visible("A fault got past you")
  tab.click("Next sample")
  tab.click("Pass the cloth")
  expect tab.is_visible("Rightly passed")
}

test "clicking and typing at random breaks nothing" {
  set_time_limit(120s)
  open_roll().run_random_steps(150)
}
