import test_tabs { BrowserTab, css, open_blank_tab, wait }
import ./fixtures { sample_of, twill_with_resting_shaft }
import ./page_fixtures { diagnose, drawn_rows, open_roll, small_samples }
import ./patterns { Pattern }

with test_tabs

const flawless_rows: List<Text> = ["||--||", "-||--|", "--||--", "|--||-"]

// Opens the page with one of the small samples on the bench, which count from 1.
fn open_small_sample(number: Int) -> BrowserTab {
  open_roll([small_samples()[number - 1]] + small_samples())
}

fn rings(tab: BrowserTab, id: Str) -> List<Text> {
  List.filled_by(tab.count(css("#{id} .rings circle")), at => {
    ring = css("#{id} .rings circle:nth-of-type({at + 1})")
    "{tab.attribute(ring, "cx") else "?"},{tab.attribute(ring, "cy") else "?"}"
  })
}

test "a right diagnosis weaves the same cloth, wherever on the thread she marks" {
  tab = open_small_sample(1)
  diagnose(tab, "Broken end", 1, 3)
  expect tab.texts(css("#verdict h3")) == ["Well read"]
  expect drawn_rows(tab, "actual") == ["||--||", "--|--|", "--||--", "|--||-"]
  expect drawn_rows(tab, "woven") == drawn_rows(tab, "actual")
  expect tab.texts(css("figcaption span")) == ["End 2 broke at pick 2.", "“End 2 has broken.”"]
  expect tab.is_visible("The two cloths are the same at every crossing.")
  expect rings(tab, "woven").is_empty() and tab.count(css(".look-alike")) == 0
}

test "a wrong cause is woven as she gave it, and the differences are ringed on both cloths" {
  tab = open_small_sample(1)
  diagnose(tab, "Missed pick", 1, 0)
  expect tab.texts(css("#verdict h3")) == ["Wrong cause"]
  expect tab.has_text(css("#verdict"), "It was a broken end. A dark thread stops coming up")
  expect tab.has_text(css("#verdict"), "You'll see this and a missed pick again")
  expect drawn_rows(tab, "woven") == ["||||||", "-||--|", "--||--", "|--||-"]
  expect rings(tab, "actual") == ["25,5", "35,5", "15,15"]
    and rings(tab, "woven") == rings(tab, "actual")
  expect tab.is_visible("The two cloths differ at 3 ringed crossings.")
  expect tab.attribute(css("#actual .end-outline .over"), "x") == "10"
  expect tab.attribute(css("#woven .pick-outline .over"), "y") == "0"
}

test "the right cause on the next thread isn't accepted" {
  tab = open_small_sample(3)
  diagnose(tab, "Missed pick", 0, 1)
  expect tab.texts(css("#verdict h3")) == ["Right cause, wrong thread"]
  expect tab.texts(css("figcaption span")) == ["Pick 3 was missed.", "“Pick 2 was missed.”"]
}

test "either of two causes that weave identical cloth is accepted, and she's told so" {
  tab = open_small_sample(4)
  diagnose(tab, each("Broken end", "Misdrawn end"), 2, 0)
  expect tab.texts(css("#verdict h3")) == ["Well read"]
  expect tab.is_visible("End 3 was threaded on shaft 5 instead of shaft 3.")
  expect tab.texts(css(".look-alike"))
    == ["Here a broken end and a misdrawn end would weave identical cloth, so each is accepted."]
}

test "a fault that she passes is shown beside flawless cloth" {
  tab = open_small_sample(1)
  tab.click("Pass the cloth")
  expect tab.texts(css("#verdict h3")) == ["A fault got past you"]
  expect drawn_rows(tab, "woven") == flawless_rows
  expect tab.is_visible("The two cloths differ at 1 ringed crossing.")
  expect tab.is_visible(css("#actual .rings"))
  tab.click("Show the marks")
  expect not tab.is_visible(css("#actual .rings"))
}

test "a false alarm shows the fault that she imagined" {
  tab = open_small_sample(2)
  diagnose(tab, "Broken end", 0, 2)
  expect tab.texts(css("#verdict h3")) == ["False alarm"]
  expect drawn_rows(tab, "actual") == flawless_rows
  expect drawn_rows(tab, "woven") == ["-|--||", "-||--|", "--||--", "---||-"]
}

test "she's taught the signs that are in the cloth, so a misdraw that looks broken has a break's" {
  (fault, signs) = each(
    (Fault.broken_end(1, 1), "A dark thread stops coming up"),
    (Fault.missed_pick(2), "One row has no light yarn at all"),
    (Fault.misdraw(2, 0), "A dark thread still goes over and under"),
    (Fault.misdraw(2, 4), "A dark thread stops coming up"),
  )
  tab = open_roll([sample_of(twill_with_resting_shaft(), fault)] + small_samples())
  tab.click("Pass the cloth")
  expect tab.has_text(css("#verdict"), signs)
}

test "she's told that the planted cause of a miss or a wrong thread comes back" {
  tab = open_small_sample(4)  // This misdraw looks like a break.
  if each(true, false) { tab.press("p") } else { diagnose(tab, "Broken end", 0, 0) }
  expect tab.has_text(css("#verdict"), "gap. You'll see a misdrawn end again in the next roll.")
}

test "she isn't told that anything comes back after a right answer or a false alarm" {
  tab = open_small_sample(each(1, 2))
  diagnose(tab, "Broken end", 1, 0)
  expect tab.is_visible(css("#verdict")) and not tab.has_text(css("#verdict"), "next roll")
}

// On a phone at the top level, she has said that end 21 of a flawless sample is misdrawn.
fn open_fine_verdict() -> BrowserTab {
  fine = sample_of(Pattern.star.border(6), none, grade: 6)
  tab = open_roll([fine, fine] + small_samples(), level: 6)
  tab.resize(360, 1200)
  diagnose(tab, "Misdrawn end", 20, 15)
  wait(1s)
  tab
}

fn frame(id: Str) -> Text { ".cloth:has(#{id})" }

// Where a cloth is in its frame, and its size, in whole pixels.
fn placing(tab: BrowserTab, id: Str) -> List<F64> {
  (cloth, around) = (tab.bounding_box(css("#{id}")), tab.bounding_box(css(frame(id))))
  [cloth.x - around.x, cloth.y - around.y, cloth.width, cloth.height].map(pixels => pixels.round())
}

test "the two cloths zoom and move together, whichever she handles" {
  tab = open_fine_verdict()
  handled = frame(each("actual", "woven"))
  whole = placing(tab, "actual")
  tab.click(css("{handled} [aria-label='Zoom in']"))
  wait(1s)
  zoomed = placing(tab, "actual")
  expect zoomed[2] == 2.0 * whole[2] and placing(tab, "woven") == zoomed

  tab.point_at(css(handled), 100.0, 100.0)
  tab.pointer_down()
  tab.point_at(css(handled), 160.0, 130.0)
  dragged = placing(tab, "actual")
  expect dragged[0] > zoomed[0] and dragged[1] > zoomed[1] and placing(tab, "woven") == dragged
  tab.pointer_up()
  wait(1s)
  expect placing(tab, "actual") != zoomed and placing(tab, "woven") == placing(tab, "actual")
}

test "each verdict opens with the whole cloth in view, and the buttons hide none of it" {
  tab = open_fine_verdict()
  whole = placing(tab, "actual")
  cloth = tab.bounding_box(css("#actual"))
  zoom_in = css("{frame("actual")} [aria-label='Zoom in']")
  expect whole[0] == 0.0 and whole[1] > 0.0 and whole[2] == 336.0
  expect tab.bounding_box(zoom_in).y >= cloth.y + cloth.height

  // She goes on by the keys to the next verdict, and then straight back to the first.
  for go_on in [true, false] {
    tab.click(zoom_in)
    wait(1s)
    expect placing(tab, "actual") != whole
    if go_on {
      for key in ["n", "p"] { tab.press(key) }
    } else {
      tab.click("Sample 1: False alarm")
    }

    wait(1s)
    expect tab.texts(css("#verdict h3")) == [if go_on { "Rightly passed" } else { "False alarm" }]
    expect placing(tab, "actual") == whole and placing(tab, "woven") == whole
  }
}

test "a finger moves both cloths once they're zoomed in" {
  tab = open_blank_tab()
  tab.add_touch_screen()
  tab.resize(360, 1200)
  tab.visit("/")
  tab.tap("Pass the cloth")
  wait(1s)
  tab.tap(css("{frame("actual")} [aria-label='Zoom in']"))
  wait(1s)
  zoomed = placing(tab, "actual")
  tab.finger_down(css(frame("actual")), 200.0, 100.0)
  tab.finger_move(css(frame("actual")), 120.0, 60.0)
  tab.finger_up()
  wait(1s)
  moved = placing(tab, "actual")
  expect moved[0] < zoomed[0] and moved[1] < zoomed[1] and placing(tab, "woven") == moved
}
