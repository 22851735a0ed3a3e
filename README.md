# Reading Faults in Cloth

A drill for towel mill inspectors. The page weaves a border from a lifting pattern, and usually
plants a fault in it: a broken end (a lengthwise thread), a missed pick (a crosswise one), or an end
that's threaded on the wrong shaft. The trainee says where it is, and what caused it.

- **Inspect.** Tap the flaw, pick its cause and tell the loom fixer, or else pass the cloth. Your
  answer is then woven beside the sample, with each difference ringed, and the two cloths zoom and
  move together. The arrow keys move the mark, 1 to 3 pick a cause, T tells the fixer, P passes and N
  goes on.
- **Practice loom.** Plant a fault of your own in any of eleven patterns, and see what it does.
- **Record.** See your level, your misses and false alarms, and which causes you mix up.
- **Sign-off.** Take a test of 20 samples that tells you nothing until you hand it in, and see how
  each of your tests went.

It has no server, and keeps your progress in the browser. It's written in Stet, whose pages are
experimental, and it has only been tried in Chromium.

    stet run --watch    # serves it at http://127.0.0.1:8080 (needs Node 22.15 or later)
    stet test --scripts # the scripts need chromium on the PATH, or in CHROME_PATH
    stet prove
    stet release        # writes the site to site/dist

## The owner's rules

1. **Every slip brings its cause back.** When she passes a flawed sample, or names the right cause on
   the wrong thread, the cause that was planted gets a second look in the next roll, even if this
   one is cleared. The verdict and the report say so. A wrong cause brings back both causes, and a
   false alarm brings back nothing. A cause returns until she catches it in a second look.
2. **A second look has one possible cause.** No other cause could have woven a flawed second look.
   For each cause that's due, one of the roll's first seven samples also has that cause, with no
   other possible. So she can't clear the roll without reading it. Look-alikes still come up among
   the rest, and each of their causes is accepted.
3. **She may count.** She can work out what the last samples hold, since she still has to find the
   thread.
4. **Second looks go on getting finer** while she confuses causes, up to the finest grade, and they
   count toward moving up. Only a wrong cause pushes them beyond one grade above her level, and all
   of a roll's second looks share one grade.
5. **The thread is enough of a location,** since that's what the fixer needs. The mark can be
   anywhere along it, even above a break.

A roll that's already saved is finished as it was dealt, and the next one is dealt by these rules.

## The pictures of the causes

1. **Once she has placed a mark on the bench,** each picture under "Pick its cause" shows her diagnosis
   of that cause at that mark, as "Your answer, woven" would. It has the sample's pattern, dye and
   grade, with the thread outlined and no rings. So it only shows cloth that its own cause could
   weave, on the thread that she has marked.
2. **It covers nine ends by seven picks** with her mark in the middle, and shifts inward at an edge.
3. **The pictures follow the mark,** whichever cause she has picked. With no mark, and on the practice
   loom, they're an indigo twill. Moving the mark saves nothing.
4. **In a test, they're woven as if the sample were flawless,** so that they give nothing away. Even
   the right cause's picture may then differ from the sample. A line under them says so, in the same
   words for every sample, and only in a test.
5. **A misdrawn end's picture has a changed crossing in it.** The end is put on the lowest-numbered
   shaft that changes one in the picture's seven picks, and that rises in at least one of them. So
   it's never a resting shaft, which would look like a break. "Your answer, woven" uses the same one.
   The exception is her right diagnosis in a roll, which has the shaft that weaves the sample.

## The sign-off test

1. **The cloth.** A test has 20 samples in her level's grade, dealt afresh and shuffled: four of each
   cause with no other possible, five flawless, and three drawn at random, which may be flawless or
   look-alikes. Pattern, dye and place give no answer away.
2. **It's blind.** Until she hands it in, nothing on the page but the cloth tells her whether a sample
   is flawed, or an answer right. A tag shows only whether she has passed or rejected its sample, and
   opens it so that she can change her answer. The other three tabs are locked in every window, and
   her roll waits.
3. **Starting asks first,** and nothing is dealt or saved until she agrees. **It ends only by being
   handed in,** which asks too. Even a blank test then costs her a try and stays on her list,
   unchanged, unless she starts over. Its result and its verdicts can be read until she starts
   another. The result numbers every sample, as a roll's report does, and shows what an unanswered one
   held.
4. **The bar.** She's signed off at the test's level if she answered all 20, with at most one false
   alarm, at most one miss, and at most two faults missed or misread in all. An unanswered sample is
   neither a slip nor a false alarm. So she's never signed off without passing four flawless samples,
   and rightly naming each cause twice on cloth that no other cause could have woven. A later failure
   takes no sign-off away.
5. **A test changes neither her level nor the drill's totals.** Its slips bring causes back as a
   roll's do, in the next roll that's dealt, along with any that the waiting roll brings back.
6. **She earns each test after the first,** by clearing a roll that was dealt after the last one. She
   keeps that try until she uses it, but tries don't add up.
7. **An answered sample states her saved answer,** which stands until she passes that sample or tells
   the fixer again. While its ticket has a mark and a cause that would tell him something else, the
   ticket says that the change isn't sent. The question about handing in then names the sample, and
   says that the change won't count. Opening another sample drops the change.

## Double taps

**When a tap takes its own button from under her finger, that spot ignores taps until the next screen
has shown for half a second.** The spot reaches 100 pixels each way. This goes by when she tapped, and
not by when the page got round to it, so it holds however slow the device is. Quick taps on a button
that stays put all count, as on the pick glass's arrows, and so do keys. Stet itself drops the rest of
a mouse's double click.

The page can't tell what she meant, so the rule has a limit both ways. A second tap that comes later
than that, or lands farther off, counts. A deliberate one that comes sooner has to be made again.

## The rules, and how they're checked

The proofs that her level, her record and her tests are kept leave out starting over, which erases
them, and the browser's storage, which is only tested.

**Every planted fault changes at least one visible crossing.**
- Proved: no sample can hold a fault that leaves the same thread on top everywhere. A saved sample
  is checked for this each time that it's read.
- Tested: planting always finds such a fault, for every pattern, cause and grade. It would stop with
  an error if it didn't. Every pattern is drawn crossing for crossing, in every grade.
- Tested on pictures from Chromium: in each dye and grade, every crossing with weft on top is lighter
  than every one with warp on top, by a contrast of at least 1.2. The pictures are of a twill, on a
  laptop, and in the finest grade on a phone in dark mode too. Nobody has tried that limit on people.

**Causes that would produce identical cloth are all accepted.**
- Proved: a diagnosis of a flawed sample is right exactly when some fault of that cause, on the
  marked thread, weaves the same cloth. So the true answer is never refused, and a mark is never
  accepted unless its thread runs through every changed crossing. Look-alikes really come up: some
  looms have a shaft that rests during the border, and an end that's threaded on it looks broken.
- Proved: her diagnosis of a flawed sample, once it's woven, matches the sample just when she's right.
  It shows a flaw somewhere, if that cause could show one on that thread. The crossings listed as
  different are just those that differ. Ringing them is only tested.

**A picture of a cause shows only what that cause could weave, on the thread that she has marked.**
- Proved: the fault chosen for it has that cause, is on that thread, and is one that the loom allows.
  Every other thread is woven flawless, in the sample's pattern, dye and grade. The part that's shown
  is nine ends by seven picks of border, and has her mark in the middle unless an edge is in the way.
- Proved: a misdrawn end has a changed crossing in that part, and still comes up in it, if any shaft
  would give both. Tested: one does, at every mark in every pattern and grade.
- That leaves out her right diagnosis in a roll. It matches the sample, and so looks flawless where
  the sample does: well above a break, or in a basket whose misdrawn end only shows in the plain bands.
- Proved: there are two kinds of picture. A roll's kind has the fault that "Your answer, woven" would
  have. A test's kind is the same whatever fault the sample has, or none.
- Tested: the bench draws the right kind for her mark, whichever cause she has picked, and shows the
  twill when there's no mark. Each sample of a test says that its pictures are only examples.

**False alarms are tracked apart from misses.**
- Proved: an answer in the drill goes into her roll, adds one to the count of its own outcome, and
  changes no other count. Her false alarms go up just when she rejects a flawless sample there, and
  her misses just when she passes a flawed one.
- Tested: the other totals, and the figures that the report and the record show.

**Rejecting every sample never raises her level.**
- Proved: below the top level, an answer moves her up exactly when it finishes a roll in which she
  passed every flawless sample, and missed or misread at most one fault. Every roll has a flawless
  sample and two flawed ones, so neither rejecting nor passing them all will do.
- Proved of every step that she can take: her level moves in no other way, no answer is taken back
  while its roll lasts, and no count goes down.

**Missed and confused causes return in finer, lower-contrast cloth, mixed with flawless samples.**
- Proved: when she misses or misreads a fault, the next roll has a second look at its cause, and a
  flawless one. If she named a wrong cause for it, that returns too. A cause keeps returning until she
  catches it in a second look, and no other cause gets one, apart from those that a test brings back.
- Proved: second looks are one grade finer than her level. If she named a wrong cause in finer cloth
  than her level's in the last roll, they're one grade finer than the finest such cloth. They stop at
  grade 7, the finest.
- Proved: every sample that's dealt has its grade's number of threads. So after a wrong cause, both
  causes and a flawless sample come with more threads both ways than the sample that confused her,
  and in a grade that keeps less of the weft's color, unless that sample was in the finest grade. A
  saved sample's threads aren't checked against its grade, so that old records stay readable if the
  grades change.
- Tested: what the verdict and the report say will come back.
- Tested: each grade has less measured contrast than the last, in its yarns, in the drawing and in
  Chromium's pictures.

**Pattern, dye and place give no answer away, in a roll or in a test.**
- Only tested: over 2,000 rolls and 2,000 tests, none of the three says much about a sample's cause,
  or whether it has one. It's proved that what chooses the patterns and dyes isn't told the causes,
  but the rule also needs a fair shuffle, which isn't proved.
- Tested: each roll and each test is dealt afresh. Nothing on the bench but the yarn depends on the
  faults, though in a roll that includes the yarn in the pictures of the causes.

**She can't climb past a cause that she can't read.**
- Proved: whatever she answers, she can't clear a newly dealt roll that has a second look at a cause
  unless she rightly names that cause in it, on cloth that no other cause could have woven. Each
  flawed second look is such cloth, and so is a sample of its cause among the first seven. A roll
  that an earlier release saved may have neither.
- Each of those samples is checked for a second possible cause as it's planted, and the check is
  proved right. Planting would stop with an error if no fault passed it. Tested: one passes for every
  pattern, cause and grade.
- Tested: look-alikes still come up among the first seven at every level. One slip is forgiven, so a
  trainee who can't read a misdrawn end can move up once before it returns. She then stays at level 2
  for thirty rolls.

**A test tells her nothing until she hands it in.**
- Tested in Chromium: when the faults are moved, so that her answers turn right or wrong, all of the
  page's markup but the sample's yarn stays the same, up to the question about handing in. Page tests
  try the locked tabs, after a reload and in a second window.
- Its pictures of the causes, and its patterns, dyes and order, are covered above.

**She's never judged on an answer that she didn't give.**
- Proved: a filled-in ticket that doesn't count as a change would be judged just as her saved answer
  is. What the page says about it is only tested.
- Tested on random steps in a test: the page states the answer that's saved, and the ticket and the
  question warn her just when the ticket's words differ from it.
- Tested in Chromium: a double tap counts once on every screen, with the page stalled between its
  halves and another button moved under her finger. It does on a test's bench and before a report
  with the processor slowed 20 times, where a later tap and quick taps on an arrow still count. No
  real tablet was tried.

**A test ends only by being handed in, and then stays on her list.**
- Proved of every step that she can take: a test keeps its samples until it ends, it ends only by
  going on her list with its level and score, and the list changes in no other way. Her roll and her
  record don't change meanwhile. The rule for starting over does nothing during a test.
- Proved: the page only starts a test, or hands one in, after a yes in a dialog. Tested: either
  question goes when another window saves.
- Tested: starting over follows that rule, and a window that hasn't caught up can't answer, hand in,
  deal over a test or erase it. The list on the screen and its dates are only tested.

**She's never signed off without passing four flawless samples and reading each cause twice.**
- Proved: every test has at least five flawless samples and four of each cause with no other
  possible, and a saved one is checked for this each time that it's read. The answers that a test
  holds sign her off exactly when they meet the bar. They then pass four flawless samples, and rightly
  name each cause twice on cloth that no other could have woven. Her highest sign-off is the highest
  such test on her list.
- Only tested: a test holds each answer as she gave it, for the sample that she gave it for.
- Tested: dealing always finds such samples, and what the result says and totals.

**A test's causes come back, and the next test has to be earned.**
- Proved: the next roll that's dealt has a second look at each cause that she missed, misread or
  wrongly named for a fault in the test. She gets another try exactly when she clears that roll or a
  later one, and keeps that one try until she starts a test.
- Tested: the result and the waiting roll's report name those causes.

**Only her answers change her level and her record, unless she chooses to start over.**
- Checked by the compiler, for every handler: the page saves only to give an answer, to start the
  next roll, to start or hand in a test, or to start over. Only the bench and the keys can ask
  `session` to give an answer.
- Proved: it only starts over after a yes in a dialog.
- Tested: the few lines in `session` that save hand the rules her answer as she gave it, and do
  nothing else. One test compares every saved answer with the rules, from the first level to the
  last. A tab that has missed another's save drops her step, and catches up. The browser has no
  lock, so if two tabs save within a few milliseconds, one answer may be lost.
- Tested: her answers outlast a browser that's killed three seconds later. The first releases saved in
  another place, which is read until she next saves, and they can't see what this one saves. If a save
  can't be read, she's told so, and goes on from that older one or else starts again.
- Not guarded against: if the site is put back to the last release from before the sign-off test, her
  next answer erases her tests and sign-offs, with no warning.

**Where the proofs stop.** They share one definition of which thread is on top (`Draft.face`). What
each fault does to it is proved, and it's tested against cloth worked out by hand. The claims about
dealing take it that dealing ends without an error, which is tested. The claims about when the page
saves rest on Stet's experimental model of a page.

**Nothing on the screen is proved.**
- Page tests read back the cloth, the marks, the words and the totals, and also try touch, zoom, held
  keys, reloads, and storage that's full or damaged.
- They measure the pile, the pattern card, the shaft numbers there and on the practice loom, and the
  tabs and a test's tags on a phone. They check that a verdict's two cloths open whole and then move
  as one.
- Pictures from Chromium show that the focus can be seen at each stop on the first sample's bench.
  Once she zooms in on a phone, no mark covers the middle of a ringed crossing. A ring or its dark
  edge has a contrast of at least 3 with each yarn of each dye, in grades 1, 3, 5 and 7.
- With forced colors emulated, light and dark, the words on each screen have a contrast of at least
  4.5, apart from disabled controls. The picked cause is filled in, and the other two aren't.

## What the brief left open

- A roll has seven samples, with each cause at least once and at least two flawless ones. Second
  looks come after those, and count like any other sample.
- There are six levels, and a level is never lost. Second looks go back to one grade above her level
  once she stops confusing causes in them.
- A look-alike that she misses brings back the cause that was planted, and the verdict names that
  one, even where it teaches the other's signs.
- She isn't asked where an end broke, or which shaft it's on.
- Only the face of the cloth counts. A real broken end would also leave a gap, which isn't drawn.
- Everyone's first roll is the same one.
- In a test, the next unanswered sample is the first one after hers, or else the first of all.
- A test's date is the day that she handed it in, in her device's time zone. The list has 25 tests to
  a page, and isn't shown during a test.

## The code

It's in site/src. The rules have no vars or views, and each builds on those before it: `loom`,
`grades`, `patterns`, `dyes`, `sample`, `marks`, `verdict`, `planting`, `roll`, `exam`, `dealing`,
`record`, `standing` and `trainee`. `scraps` has the rules for the pictures of the causes. `session`
has the state, `floats` and `cloth` draw the yarn, and `drill`, `practice`, `history` and `sign_off`
are the four tabs. `taps` drops the second half of a double tap, for all of them. The code calls a
sign-off test an exam. A step that she can take is a method of `Trainee`.

It uses Stet's look, icons, tabs, dialog, shortcuts, data table and zoomable frame. The pick glass is
drawn by hand, since it follows the mark where a zoomable frame follows a gesture.
