# Reviews

## 2027-01-09, at 29f15ad

**No bug found.**

### What was tried

All of it was on the built site, in Chromium.

- 30 rolls and 12 tests, from level 1 to 6, with right, wrong and corner marks. The cloth, verdicts,
  ring counts, levels, returning causes, sign-offs and 1,086 pictures of causes all agreed with a
  separate model of the loom.
- Double clicks and taps at six phone and tablet sizes, a held Enter, keys while a question is open,
  marking after a zoom or a pan, and the practice loom's sliders as its cloth shrinks and grows.
- A second window, the Back button, a killed browser, storage that's full or damaged, two saves from
  earlier releases, and a list of 60 tests in Karachi's time zone.

### For the owner to decide

None of these breaks a rule, but each could mislead her or cost her something.

1. **In a test, the right cause's picture often doesn't match the sample.** This is README.md's open
   question. With the mark on a changed crossing of a broken or misdrawn end, the right picture
   differed in 52 of 115 samples. Rolls teach her to choose the picture that matches, and the page
   doesn't say that a test is different. In none of those 52 did a wrong cause's picture match.
2. **A picture of a cause can show flawless cloth.** In the first roll, sample 3 is a basket. With a
   mark at pick 8 on end 1, or on 12 more of its 25 ends, the misdrawn end's picture has no flaw in
   it. That misdraw only shows in the plain bands, which are outside the picture. In sample 6, a mark
   on end 7 at pick 4 is above the break, and the broken end's picture has no flaw either.
3. **Putting back a release from before the sign-off test erases her tests, with no warning.** She
   was signed off at level 1, the site went back to 38f3906, and she passed one sample. With today's
   release again, it said "You aren't signed off yet", and offered her a first test. A window that
   was merely left open on 38f3906 did no harm: it said that it couldn't save.
4. **A test can be started when storage is full, and a reload then loses it.** The page does say
   "Your changes couldn't be saved on this device". The test isn't listed, and she keeps her try.
5. **The last moment's answers can be lost,** as README.md allows. A browser that was killed straight
   after five quick answers in a test kept one, and 0.3 seconds later it kept all five. Of two windows
   that answered at the same instant, one answer was kept. Both then showed the true count.
6. **P did nothing when it was sent as an Urdu keyboard types it,** as پ. The buttons still work.

## 2027-01-09, at f258bf9

**Two bugs found:** one on a slow touch screen, and a small one in high-contrast mode.

### Bugs

1. **On a slow tablet, a double tap counts twice.** It answers a test's sample unseen, or skips a
   roll's report.
   - **Input:** Chromium with touch, at 1180 by 820, and with the processor slowed 12 times
     (`Emulation.setCPUThrottlingRate`), at level 6. Tap one spot twice, 0.2 seconds apart, without
     waiting for the page in between. Do that on "Pass the cloth" for a test's sample 1, or on "See
     the report" after a roll's last sample.
   - **Right answer:** one sample is passed, or the report is shown. She made both taps before she
     could have read the next screen. The page does that at full speed, and its own tests ask it of a
     double click: "neither a held key nor a double click answers a sample that she hasn't seen", and
     "a double click doesn't skip the report".
   - **What it did:** in the test it said "2 of 20 answered". Sample 2 was passed unseen, which is a
     miss if it's flawed and she doesn't go back, and she's allowed only one. In the roll it dealt the
     next roll, so the report and that roll's verdicts were gone for good.
   - **How often:** see the table. It didn't happen with a mouse, even 15 times slower, nor in a few
     tries at a phone's 360 by 740. No real tablet was tried.

     | Slowed by                 | 1      | 4      | 6      | 8      | 12     |
     |---------------------------|--------|--------|--------|--------|--------|
     | A sample is passed unseen | 0 of 6 | 0 of 6 | 0 of 6 | 1 of 6 | 3 of 6 |
     | The report is skipped     | 0 of 5 | 0 of 5 | 0 of 5 | 2 of 5 | 5 of 5 |

2. **In high-contrast mode, the name of the cause that she picks can't be read.**
   - **Input:** with `forced-colors: active` emulated, as Windows' contrast themes set it, mark the
     first sample and pick "Broken end".
   - **Right answer:** the name stays readable, as the other two do. That mode is for people who need
     more contrast.
   - **What it did:** the name turned white on near white in the light theme, and black on near black
     in the dark one. The line under it and the message for the fixer can still be read.

### What else was tried

All of it was on the built site, in Chromium, and none of it showed another bug.

- About 5,800 random clicks, taps, keys and reloads, shared between a laptop's window and a phone's
  on one save. Each of 237 answers was saved as the ticket worded it, for the cloth that was on the
  screen. All 13 tests were handed in by their question, and both windows were locked during each.
- 462 faults on the practice loom, in every pattern and grade, against a separate model: where the
  tap lands, the words, the count of crossings and the look-alikes.
- A browser killed three seconds after answering, handing in or starting over, with an older save
  still on the disk. Then the same with the clock moved either way, with two windows reopening, and
  with a press before the latest save had come back. The latest save always won.
- Blocked storage, site data cleared while the page is open, a frozen window, plain HTTP, going
  offline, five Pakistani locales, text swapped as a translator would, and Ctrl, Alt or Command keys.
- Turning a phone while zoomed in, quick taps on the pick glass, sorting the record, and some 600
  presses each of P and N in one sitting.

### For the owner to decide

1. **In a test, a changed ticket looks just like a saved answer.** She had answered "missed pick"
   for a broken end, then picked "Broken end", and handed in without telling the fixer again. The
   screen said “End 5 has broken.” and the question said "No samples are unanswered", but the result
   was "Wrong cause". That's README.md's rule. But once all 20 are answered, telling the fixer a new
   diagnosis for a rejected sample changes no word on the page, so she can't see whether she has.
2. **A quarter of a basket's misdraws change just four crossings, all in the plain bands.** That's
   worked out from the pattern book. The pattern itself is then perfect, though the page says "Tap the
   cloth where the pattern goes wrong". At level 6, a test can ask her to find those four among 1,500.
3. **On a phone that's held sideways, a zoomed cloth fills the screen and takes her swipes.** At 800
   by 300, six swipes up the cloth never scrolled toward the ticket. Unzoomed, one did.
4. **The page is wider than a phone of 320,** by 7 pixels, and by 170 with the browser's text at 150%.
   The Sign-off tab is what sticks out. It fits at 340 with ordinary text.
