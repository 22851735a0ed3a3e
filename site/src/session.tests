// No proof says that the page hands the rules just what she did, so this follows a whole career.
import json
import test_tabs { BrowserTab, TabStorageArea, css, open_tab }
import ./fixtures { right_answer }
import ./grades { top_level }
import ./loom { Fault }
import ./page_fixtures { diagnose, drawn_rows, enter, open_saved, saved_in, tallies }
import ./roll { Roll }
import ./roll_fixtures { moments }
import ./verdict { Diagnosis }

with test_tabs

// In each roll she takes one faulty end for a missed pick, and reads the other samples right.
fn answer_for(roll: Roll, at: Int) -> Answer {
  mix_up = roll.samples.find_where(sample => sample.cause() is some(:broken_end | :misdraw))
  if at != mix_up { return right_answer(roll.samples[at]) }
  draft = roll.samples[at].draft
  corner = Crossing { end: draft.ends() - 1, pick: draft.picks() - 1 }
  :reject(Diagnosis { cause: :missed_pick, mark: corner })
}

test "from the first level to the last, what's saved is what the rules make of her answers" {
  set_time_limit(120s)
  tab = open_tab("/")
  var trainee = newcomer
  for reached in 1..=top_level {
    expect tab.texts(css("#level")) == ["Level {reached} of 6"]
    expect (trainee.roll.samples.size > 7) == (reached > 1)
    for at in 0..trainee.roll.samples.size {
      answer = answer_for(trainee.roll, at)
      enter(tab, answer)
      trainee.answer(answer)
      expect saved_in(tab) == trainee
      tab.press("n")
    }

    tab.press("n")
    next = saved_in(tab)
    expect next.record == trainee.record and next.roll.answers.is_empty()
    trainee = next
  }

  tab.click("Record")
  expect tallies(tab) == [trainee.record.catches(), top_level, 0, trainee.record.times(:passed), 0]
}

// Opens the page on what an earlier release saved, three samples into her second roll.
fn open_older_save() -> BrowserTab { open_saved(json.encode(moments()[4]), area: :local) }

test "she goes on from what an earlier release saved" {
  tab = open_older_save()
  expect tab.is_visible("Level 2 of 6") and tab.is_visible("Sample 4 of 7")
  var trainee = copy moments()[4]
  tab.press("p")
  trainee.answer(:pass)
  tab.reload()
  expect saved_in(tab) == trainee and tab.is_visible("Sample 5 of 7")
}

test "starting over erases what an earlier release saved too" {
  tab = open_older_save()
  for control in ["Record", "Start over", "Erase my record"] { tab.click(control) }
  tab.reload()
  expect tab.is_visible("Level 1 of 6") and tab.stored(:local, "trainee") is none
}

test "a newer save that can't be read is reported, and she goes on from the older one" {
  tab = open_older_save()
  tab.store(:unsent, "trainee", "\{")
  tab.reload()
  expect tab.has_text(css("main"), "couldn't be read") and tab.is_visible("Level 2 of 6")
}

test "each new roll is dealt afresh, so that she can't move up by learning the answers" {
  finished = json.encode(moments()[2])
  tab = open_tab("/")
  var dealt = Set<List<Fault?>>()
  for _ in 0..8 {
    tab.store(:unsent, "trainee", finished)
    tab.press("n")
    dealt.add(saved_in(tab).roll.samples.map(sample => sample.fault))
  }

  expect dealt.size == 8
}

test "everyone's first roll is the one that it has always been" {
  expect newcomer.roll.samples.map(sample => (sample.pattern, sample.dye, sample.fault)) == [
    (:bulbul_chashm, :indigo, some(:broken_end(18, 3))),
    (:chevron, :henna, none),
    (:basket, :mulberry, some(:misdraw(5, 0))),
    (:twill, :madder, none),
    (:herringbone, :peacock, some(:missed_pick(10))),
    (:diamond, :indigo, some(:broken_end(6, 7))),
    (:bulbul_chashm, :henna, none),
  ]
}

// This was saved while a second look could still have two possible causes. Its last sample is
// unanswered, and has end 17 misdrawn on a resting shaft.
const look_alike_save: Str = embed "look_alike_save.json"

test "a roll that was saved with a look-alike as a second look is finished as it was dealt" {
  tab = open_saved(look_alike_save)
  expect tab.is_visible("Level 2 of 6") and tab.is_visible("Sample 10 of 10")
  expect tab.is_visible("Second look, in finer cloth")
  tab.click("Record")
  expect tallies(tab) == [9, 1, 0, 6, 0]
  tab.reload()

  diagnose(tab, each("Broken end", "Misdrawn end"), 16, 0)
  expect tab.texts(css("#verdict h3")) == ["Well read"] and tab.count(css(".look-alike")) == 1
  (before, after) = (json.decode<Trainee>(look_alike_save).roll, saved_in(tab).roll)
  expect after.samples == before.samples and after.answers[..9] == before.answers
  tab.press("n")
  expect tab.is_visible("You move up to level 3") and tab.count(css(".due")) == 0
}

// This was saved before there were any tests, three samples into a roll that has second looks.
const level_4_save: Str = embed "level_4_save.json"

test "a save from before the tests opens with the same samples, answers, level and record" {
  tab = open_saved(level_4_save)
  expect tab.is_visible("Level 4 of 6") and tab.is_visible("Sample 4 of 9")
  tab.click("Sample 2: Well read")
  expect tab.is_visible("“End 38 is on the wrong shaft.”")
  tab.click("Sample 1: Rightly passed")
  expect tab.is_visible("Lehria in indigo, 40 threads wide")
  tab.click("Record")
  expect tallies(tab) == [15, 0, 1, 8, 0] and tab.stored(:unsent, "trainee") == level_4_save
}

test "with such a save she can start a test at once, in her level's grade" {
  tab = open_saved(level_4_save, area: each(TabStorageArea.unsent, TabStorageArea.local))
  page_fixtures.start_exam(tab)
  expect tab.is_visible("Sample 1 of 20") and drawn_rows(tab, "sample")[0].size == 40
  (before, after) = (json.decode<Trainee>(level_4_save), saved_in(tab))
  expect after.roll == before.roll and after.record == before.record and after.results.is_empty()
}

// An earlier release saved this, three samples into her first test.
const sitting_save: Str = embed "sitting_save.json"

test "a test that an earlier release saved goes on with the same samples and answers" {
  tab = open_saved(sitting_save)
  expect tab.is_visible("Sample 4 of 20") and tab.is_visible("3 of 20 answered")
  tab.click("Sample 2: rejected")
  expect tab.is_visible("Your saved answer: “End 13 has broken.”")
  expect json.encode(saved_in(tab)) == sitting_save.replace("\n", "")
}
