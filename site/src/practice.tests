import test_tabs { BrowserTab, css, open_tab, wait }
import ./page_fixtures { dots, drawn_rows }

with test_tabs

fn open_loom() -> BrowserTab {
  tab = open_tab("/")
  tab.click("Practice loom")
  tab.type("Pattern", "Twill")
  tab
}

// The first end of this twill is on shaft 1, and is flawless as `|-||--||--||--|`, from the top.
fn first_end(tab: BrowserTab) -> Text {
  drawn_rows(tab, "practice").map(row => row.first_bytes(1)).join("")
}

fn effect(tab: BrowserTab) -> Text { tab.texts(css(".effect > *")).join(" ") }

test "a break is woven from the chosen pick down" {
  tab = open_loom()
  tab.type("End", "1")
  tab.type("Pick", "8")
  expect first_end(tab) == "|-||--|--------"
  expect effect(tab).starts_with("End 1 broke at pick 8. It changes 4 crossings.")
  expect dots(tab, "#practice .threading", ".gone") == [(0, 0)]
}

test "a missed pick takes its lifts out of the plan" {
  tab = open_loom()
  tab.click("Missed pick")
  tab.type("Pick", "8")
  expect drawn_rows(tab, "practice")[7] == "|".repeat(25)
  expect effect(tab).starts_with("Pick 8 was missed. It changes 12 crossings.")
  expect dots(tab, "#practice .lifting", ".gone") == [(0, 7), (1, 7)]
}

test "an end on its own shaft changes nothing, and on a resting one it looks broken" {
  tab = open_loom()
  tab.type("Pattern", "Chevron")
  tab.click("Misdrawn end")
  tab.type("End", "1")
  expect effect(tab).starts_with("This changes no crossing.")
  tab.type("Shaft", "5")
  expect first_end(tab) == "-".repeat(15)
  expect effect(tab)
    .ends_with("a broken end and a misdrawn end would weave identical cloth, so each is accepted.")
  expect dots(tab, "#practice .threading", ".astray") == [(0, 4)]
}

test "a fault comes back inside the cloth when that gets smaller" {
  tab = open_loom()
  tab.type("Pattern", "Star")
  tab.type("Fineness", "7")
  tab.click("Misdrawn end")
  tab.type("End", "55")
  tab.type("Shaft", "8")
  tab.type("Fineness", "1")
  tab.type("Pattern", "Twill")
  expect effect(tab).starts_with("End 25 was threaded on shaft 4 instead of shaft 1.")
  expect tab.value("End") == "25"
}

test "a click puts the fault under the pointer" {
  tab = open_loom()
  tab.point_at(css("#practice"), 38.0, 42.0)
  tab.pointer_down()
  tab.pointer_up()
  expect effect(tab).starts_with("End 4 broke at pick 5.")
}

test "the loom is as she left it until a reload, and nothing is saved" {
  tab = open_tab("/")
  tab.click("Practice loom")
  expect effect(tab).starts_with("End 11 broke at pick 6. It changes 5 crossings.")
  at_first = tab.screen()

  tab.type("Pattern", "Twill")
  tab.click("Missed pick")
  missed = effect(tab)
  expect missed.starts_with("Pick 6 was missed. It changes 13 crossings.")
  for screen in ["Record", "Practice loom"] { tab.click(screen) }
  expect effect(tab) == missed
  expect tab.stored_keys(:unsent).is_empty() and tab.stored_keys(:local).is_empty()
  tab.reload()
  tab.click("Practice loom")
  expect tab.screen() == at_first and tab.value("Pattern") == "chevron"
}

test "the drill's keys do nothing here" {
  tab = open_loom()
  tab.press_in("Missed pick", "p")
  tab.click("Inspect")
  expect tab.is_visible("Pass the cloth") and tab.is_visible("Sample 1 of 7")
}

test "the shaft numbers can be read on a phone, on eight shafts and at any fineness" {
  set_time_limit(120s)
  tab = open_loom()
  tab.type("Pattern", "Star")
  for width in [320, 360, 640, 844] {
    tab.resize(width, 700)
    for fineness in ["1", "4", "7"] {
      tab.type("Fineness", fineness)
      wait(100ms)
      plan = tab.bounding_box(css("#practice"))
      var right_of_last = plan.x
      for named in 1..=8 {
        number = tab.bounding_box(css("#practice text", text: "{named}"))
        expect number.height >= 13.0 and number.x >= right_of_last  // That's 12-pixel type.
        right_of_last = number.x + number.width
      }

      expect right_of_last <= plan.x + plan.width and not tab.overflows_horizontally(css("html"))
    }
  }
}
