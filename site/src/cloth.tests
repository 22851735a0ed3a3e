// What the drawing asks the browser for. test/eye.mjs checks what the browser then paints.
import test_tabs { BrowserTab, css }
import ./dyes { Dye }
import ./fixtures { contrast, rows_of }
import ./loom { Cause }
import ./page_fixtures { drawn_rows, numbers_in, open_roll, play, small_samples }
import ./patterns { Pattern }
import ./planting { weave }

with test_tabs

// A flawed sample in each of the seven grades, and then the small ones.
fn every_grade(pattern: Pattern, dye: Dye) -> List<Sample> {
  var rng = random.new(1)
  samples = List.filled_by(7, at => weave(pattern, dye, at + 1, Cause.all[at % 3], edit rng))
  samples + small_samples()
}

fn drawn_color(tab: BrowserTab, id: Str, yarn: Str) -> Rgb {
  stroke = tab.attribute(css("#{id} .{yarn}"), "stroke") else ""
  [red, green, blue] = numbers_in(stroke) else panic("the {yarn} has no color")
  Rgb { red, green, blue }
}

// How far the weft stands out from the warp, in the pattern and in the binding.
fn drawn_contrasts(tab: BrowserTab, id: Str) -> (F64, F64) {
  warp = drawn_color(tab, id, "warp")
  (contrast(drawn_color(tab, id, "weft"), warp), contrast(drawn_color(tab, id, "binding"), warp))
}

test "every pattern is drawn crossing for crossing, in every grade" {
  samples = every_grade(each(Pattern.all), :indigo)
  tab = open_roll(samples)
  for sample in samples[..7] {
    expect drawn_rows(tab, "sample") == rows_of(sample.draft, sample.fault)
    play(tab, [:pass])
  }
}

test "each grade is drawn fainter than the last, and the yarns can still be told apart" {
  tab = open_roll(every_grade(:twill, each(Dye.all)))
  var coarser = (21.0, 21.0)  // This is white on black.
  for _ in 1..=7 {
    (weft, binding) = drawn_contrasts(tab, "sample")
    expect 1.4 < weft < coarser.0 and 1.25 < binding < coarser.1
    coarser = (weft, binding)

    tab.press("left")
    expect drawn_contrasts(tab, "glass") == coarser
    tab.press("p")
    expect drawn_contrasts(tab, "actual") == coarser and drawn_contrasts(tab, "woven") == coarser
    tab.press("n")
  }
}
