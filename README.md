# Reading Faults in Cloth

This web page trains a towel mill's inspectors to tell the loom fixer what went wrong. It weaves a
towel's border, usually with a fault in it, and the trainee says where that is and what caused it.
It has no server. It's written in Stet, whose pages are experimental, and has only been tried in
Chromium.

## The words

An **end** is a lengthwise thread, and a **pick** is a crosswise one. The ends are dark and make the
warp, and the picks are light and make the weft. Each end is threaded on a **shaft**, a frame that
lifts it over some of the picks. A shaft that never rises is **resting**. All that counts is which
thread is on top at each **crossing**, so the gap that a real break would leave isn't drawn.

A fault has one of three **causes**. A **broken end** has snapped, a **missed pick** was left out,
and a **misdrawn end** is on the wrong shaft.

The page has words of its own too.

- A **sample** is a piece of border to inspect, and a **roll** is a run of samples.
- At the **bench** she passes a sample, or rejects it with a **ticket** that has her mark and a
  cause. A **verdict** follows each answer, and a **report** ends the roll.
- A **false alarm** is rejecting a flawless sample. A **slip** is a **miss**, which passes a fault,
  or a **misreading**, which gives it the wrong thread or the wrong cause.
- A **grade** says how fine and faint the cloth is, from 1 to 7. Her **level**, from 1 to 6, is the
  grade that she usually works on.
- A **second look** is an extra sample in a finer grade, which she gets after a slip.
- A **look-alike** is a sample that two causes could have woven, as when an end on a resting shaft
  looks broken. Any other flawed sample is **unmistakable**.

## Try it

You need Stet, and Node 22.15 or later.

    stet run --watch

Open http://127.0.0.1:8080 in a browser that has nothing saved.

1. Press the right arrow seven times. The ticket reads "End 19, pick 8. Now pick a cause."
2. Press 1 for "Broken end", and T to tell the fixer. The verdict is "Well read", and the sample's
   caption is "End 19 broke at pick 4."
3. Press N for the next sample. It's flawless, so press P to pass it.

You can also tap the cloth and the buttons, and the keys 2 and 3 pick the other causes.

That tab is **Inspect**. **Practice loom** plants a fault of your own in any of eleven patterns, and
**Record** shows your level, your mistakes and the causes that you mix up. **Sign-off** gives a
test, and lists how each one went.

## The rules

Each subject gives its rules, and then how they're checked. Nothing on the screen is proved.

### Faults and verdicts

Every planted fault changes at least one visible crossing. Her diagnosis is right just when some
fault of that cause, on the marked thread, weaves the same cloth, so each cause of a look-alike is
accepted. Her mark can be anywhere on the thread, even above a break, and she isn't asked where an
end broke or which shaft it's on.

The verdict weaves her answer beside the sample, and rings the differences. Her answer shows a flaw
if its cause could show one on that thread. The two cloths open whole, and zoom and move together.

- It's proved that a fault is visible, that judging follows this rule, that her woven answer shows a
  flaw if it can and matches a flawed sample just when she's right, and that the differences are
  listed exactly. A saved sample's fault is checked each time that it's read.
- It's only tested that planting finds a visible fault, and an unmistakable one, in every pattern,
  cause and grade. It checks each as it goes, and would stop with an error if none passed.

### Rolls and levels

A roll has seven ordinary samples at her level, with each cause at least once and at least two
flawless. Look-alikes can be among them. She may count to work out what the last ones hold, since
she still has to find the thread. Everyone's first roll is the same one, but starting over deals a
fresh one, as every later roll is. A saved roll is finished as it was dealt.

She **clears** a roll by finishing it with no false alarm and at most one slip. That moves her up a
level, as far as 6, and nothing else moves her level. So neither rejecting nor passing every sample
can raise it. No answer is taken back while its roll lasts. Each adds one to the count of its own
outcome, so false alarms are tracked apart from misses, and no count goes down.

In a roll or a test, a sample's pattern, dye and place give no answer away, and nothing on the bench
but the yarn depends on the faults.

- The rules for her level, her answers and those counts are proved of every step that she can take,
  apart from starting over. It's proved that a roll has each cause and a flawless sample.
- The rest is only tested, as are the other totals. Pattern, dye and place are tried on 2,000 rolls
  and 2,000 tests. It's proved that what chooses patterns and dyes isn't told the causes, but not
  that the shuffle is fair.

### Second looks

Every slip brings the planted cause back in the next roll, even if this one is cleared. A wrong
cause also brings back the one that she named, and a false alarm brings back nothing. A cause
returns until she catches it in a second look. The verdict and the report say what will come back.
For a look-alike, the verdict names the planted cause, even where it teaches the other's signs.

Second looks follow the ordinary samples, have flawless ones among them, and count like any other.
They share one grade, which is one above her level. If she named a wrong cause in finer cloth than
that level's in the last roll, it's one above the finest such cloth, as far as grade 7.

A flawed second look is unmistakable, and so is an ordinary sample of its cause in that roll. So she
can't clear the roll without reading that cause rightly once. A roll that an earlier release saved
may have neither.

- It's proved which causes return, in which grade, with a flawless sample, and that she can't clear
  a newly dealt roll without reading them.
- It's proved that a higher grade has more threads both ways and keeps less of the weft's color, and
  that a dealt sample has its grade's threads. A saved one's aren't checked, so that old records
  stay readable if the grades change.
- What the page says will come back is only tested. So is a trainee who can't read a misdrawn end,
  who moves up once and then stays at level 2 for thirty rolls.

### The pictures of the causes

Once she has placed a mark, each picture under "Pick its cause" shows that cause at her mark, as
"Your answer, woven" would. It has the sample's pattern, dye and grade, with the thread outlined, no
rings, and every other thread flawless. It covers nine ends by seven picks around the mark, and
shifts inward at an edge. The pictures follow the mark whichever cause she has picked, and moving it
saves nothing. With no mark, and on the practice loom, they show an indigo twill.

A misdrawn end goes on the lowest-numbered shaft that changes a crossing in the picture and also
rises there, so that it doesn't look broken.

In a roll, her right diagnosis takes the sample's own break or shaft instead. So it looks flawless
where the sample does, as it is well above a break. In a test, the pictures are woven as if the
sample were flawless, so even the right one may not match. A line under them says so there, and only
there, in the same words for every sample.

- It's proved that a picture has its cause on her thread and no other flaw, covers those threads,
  agrees with her woven answer in a roll, and ignores the sample's fault in a test. Apart from her
  right diagnosis in a roll, it's proved that a misdrawn end gets such a shaft if there is one.
- It's only tested that there's one at every mark in every pattern and grade, which one is chosen,
  and what the bench draws and says.

### The sign-off test

A test has 20 samples at her level, dealt afresh and shuffled. It has four unmistakable ones of each
cause, five flawless ones, and three drawn at random, which may be flawless or look-alikes.

Starting one asks first, and nothing is dealt or saved until she agrees. Her roll then waits, and
the other tabs are locked in every window. Until she hands it in, only the cloth tells her whether a
sample is flawed or an answer right. An answer takes her to the next unanswered sample, or else the
first. A sample's tag shows only whether she passed or rejected it, and opens it again.

An answered sample states her saved answer, which stands until she passes it or tells the fixer
again. While its ticket would tell him something else, the ticket says that the change isn't sent,
and the question about handing in names the sample and says that the change won't count. Opening
another sample drops the change.

A test ends only by being handed in, which asks first too. Even a blank one then costs her a try and
stays on her list, unchanged. The list has 25 tests to a page, dates each by the day it was handed
in on her device, and is hidden during a test. Her latest result and its verdicts can be read until
she starts another. The result numbers every sample, as a roll's report does, and shows what an
unanswered one held.

She's signed off at the test's level if she answered all 20, with at most one false alarm, one miss,
and two slips in all. An unanswered sample is neither a slip nor a false alarm. So she has passed at
least four flawless samples, and read each cause twice on unmistakable cloth. A later failure takes
no sign-off away.

A test changes neither her level nor the drill's totals. Its slips bring causes back in the next
roll that's dealt, along with the waiting roll's. The result and the waiting roll's report name
them. She earns another try by clearing a roll that was dealt after the test. She keeps a try until
she uses it, but tries don't add up.

- It's proved that a test has at least those flawless and unmistakable samples, and a saved one is
  checked each time that it's read. The bar and what it implies, her highest sign-off, the causes
  that return and the earning of tries are proved too.
- It's proved that a test keeps its samples, leaves her roll and record alone, and ends only by
  going on her list with its level and score. Nothing else changes that list, apart from starting
  over.
- It's proved that starting and handing in need a yes, and that a filled-in ticket which doesn't
  count as a change would be judged as her saved answer is.
- The rest is only tested, including that the page saves each answer as she gave it, for its own
  sample. Blindness is tested in Chromium, by moving the faults and comparing the page's markup.

### Saving

Her progress is kept in the browser. Only an answer, the next roll, starting or handing in a test,
and starting over save anything. Starting over asks first, does nothing during a test, and otherwise
erases her record and tests, and puts her back at level 1.

A window that has missed another's save drops her step and catches up, and can't erase a test that
it hasn't heard of. The question about starting or handing in goes when another window saves. If a
save can't be read, she's told so. She then goes on from what the first releases saved in another
place, or else starts again. That older save is read until she next saves, and those releases can't
see newer ones.

- The compiler checks that nothing else saves, and that only the bench and the keys give answers.
  It's proved that starting over needs a yes, and that its rule spares a test.
- The browser's storage is only tested. One test compares every save with the rules from the first
  level to the last, and another kills the browser three seconds after an answer.

### Double taps

When a tap takes its own button from under her finger, taps within 100 pixels are ignored until the
next screen has shown for half a second. That goes by when she tapped, so it holds however slow the
device is. Keys all count, and so do quick taps on a button that stays put. Stet itself drops the
rest of a mouse's double click. The page can't tell what she meant, so a later or farther second tap
counts, and a deliberate one that's sooner has to be made again.

This is only tested in Chromium, on every screen with the page stalled, and on a test's bench and
before a report with the processor slowed 20 times. No real tablet was tried.

### What she can see

Page tests read back the words, the totals and every pattern in every grade. They also try touch,
zoom, held keys, reloads, full or damaged storage, and a phone's layout. Pictures from Chromium test
these rules.

- Each grade is fainter than the last. In every dye and grade of a twill, weft is lighter than warp
  by a contrast of at least 1.2. That's on a laptop, and for grade 7 on a phone in dark mode too.
  Nobody has tried that limit on people.
- A ring or its dark edge has a contrast of at least 3 with each yarn, in grades 1, 3, 5 and 7. Once
  she zooms in on a phone, no mark covers the middle of a ringed crossing.
- The focus can be seen at each stop on the first sample's bench.
- With forced colors emulated, light and dark, words have a contrast of at least 4.5, apart from
  disabled controls. Only the picked cause is filled in.

## Limits

- The proofs share one definition of which thread is on top, `Draft.face`, whose faults are proved
  and also tested against cloth worked out by hand. They take it that dealing ends without an error,
  which is tested. Those about saving rest on Stet's experimental model of a page.
- A browser that's killed straight after some answers can lose them. If two windows save within a
  few milliseconds, one answer may be lost.
- With storage full, the page says that it couldn't save but still starts a test. A reload loses
  that test, and she keeps her try.
- If the site is put back to a release from before the sign-off test, her next answer erases her
  tests and sign-offs, with no warning.
- A quarter of the basket pattern's misdraws change just four crossings, all in the plain bands at
  the top and bottom. The pattern itself is then perfect, and in a roll so is the right picture,
  unless it takes in a band.
- A letter key does nothing when it's typed in Urdu, as پ for P. The buttons still work.
- On a phone that's held sideways, a zoomed cloth fills the screen and takes her swipes.
- The page fits a phone 340 pixels wide, but its tabs stick out at 320, or with text at 150%.

## The code

    stet test --scripts   # The scripts need chromium on the PATH, or in CHROME_PATH.
    stet prove
    stet release          # This writes the site to site/dist.

The code is in site/src, and calls a sign-off test an exam. The rules have no vars or views.

| Files | What they hold |
|-|-|
| `loom`, `grades`, `patterns`, `dyes`, `sample` | The cloth and its faults |
| `verdict`, `pictures`, `marks` | Judging, the pictures of the causes, and moving a mark |
| `roll`, `exam`, `record`, `standing` | Answers, bars and totals |
| `planting`, `batch`, `second_looks`, `dealing` | Making samples, and choosing which to deal |
| `climbing` | The proof that she can't move up past a cause |
| `trainee` | All that's saved, with a method for each of her steps |
| `place` | Where she is in a roll or an exam |

`session` has the state, and `app` has the page and the claims about saving. The four tabs are
`drill`, `practice`, `history` and `sign_off`, and `sitting` shows an exam in progress. `floats` and
`cloth` draw the yarn, `keys` has the shortcuts, and `taps` guards against double taps.

Tests are in the .tests files, and their helpers are in those named for fixtures. The scripts in
test/ drive the built page in Chromium, and share `browser`, `controls`, `pixels` and `samples`.

The page uses Stet's look, icons, tabs, dialog, shortcuts, data table and zoomable frame. The pick
glass, which magnifies her mark, is drawn by hand, since a zoomable frame follows a gesture instead.
