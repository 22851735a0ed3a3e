import test_tabs { BrowserTab }
import ./page_fixtures { drawn_mark, open_roll, play }

with test_tabs

// The last sample's bench with its ticket filled in, its verdict, or the report.
type Place = bench | verdict | report

fn open_at(place: Place) -> BrowserTab {
  tab = open_roll()
  play(tab, [:pass, :pass, :pass])
  for key in ["left", "1"] { tab.press(key) }
  if place != :bench { tab.press("t") }
  if place == :report { tab.press("n") }
  tab
}

// Enter, and each shortcut that isn't an arrow, as it's typed with and without Caps Lock.
fn single_keys() -> List<Text> {
  listed = list_commands().filter(command => command.id is not :move(_))
  listed.flat_map(command => [command.keys, command.keys.upper_ascii()]) + ["enter"]
}

test "holding a key down does no more than pressing it once" {
  set_time_limit(120s)
  tab = open_at(each(Place.all))
  key = each(single_keys())
  tab.key_down(key)
  after_one_press = tab.screen()
  for _ in 0..3 { tab.key_repeat(key) }
  expect tab.screen() == after_one_press
}

test "holding an arrow down keeps the mark moving" {
  tab = open_at(:bench)
  tab.key_down("left")
  tab.key_repeat("left")
  expect drawn_mark(tab) == (1, 2)
}
