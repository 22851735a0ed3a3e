# Reviews

## 2027-01-09, at 29f15ad

**No bug found.**

### What was tried

All of it was on the built site, in Chromium.

- 30 rolls and 12 tests, from level 1 to 6, with right, wrong and corner marks. The cloth, verdicts,
  ring counts, levels, returning causes, sign-offs and 1,086 pictures of causes all agreed with a
  separate model of the loom.
- Double clicks and taps at six phone and tablet sizes, a held Enter, keys while a question is open,
  marking after a zoom or a pan, and the practice loom's sliders as its cloth shrinks and grows.
- A second window, the Back button, a killed browser, storage that's full or damaged, two saves from
  earlier releases, and a list of 60 tests in Karachi's time zone.

### For the owner to decide

None of these breaks a rule, but each could mislead her or cost her something.

1. **In a test, the right cause's picture often doesn't match the sample.** This is README.md's open
   question. With the mark on a changed crossing of a broken or misdrawn end, the right picture
   differed in 52 of 115 samples. Rolls teach her to choose the picture that matches, and the page
   doesn't say that a test is different. In none of those 52 did a wrong cause's picture match.
2. **A picture of a cause can show flawless cloth.** In the first roll, sample 3 is a basket. With a
   mark at pick 8 on end 1, or on 12 more of its 25 ends, the misdrawn end's picture has no flaw in
   it. That misdraw only shows in the plain bands, which are outside the picture. In sample 6, a mark
   on end 7 at pick 4 is above the break, and the broken end's picture has no flaw either.
3. **Putting back a release from before the sign-off test erases her tests, with no warning.** She
   was signed off at level 1, the site went back to 38f3906, and she passed one sample. With today's
   release again, it said "You aren't signed off yet", and offered her a first test. A window that
   was merely left open on 38f3906 did no harm: it said that it couldn't save.
4. **A test can be started when storage is full, and a reload then loses it.** The page does say
   "Your changes couldn't be saved on this device". The test isn't listed, and she keeps her try.
5. **The last moment's answers can be lost,** as README.md allows. A browser that was killed straight
   after five quick answers in a test kept one, and 0.3 seconds later it kept all five. Of two windows
   that answered at the same instant, one answer was kept. Both then showed the true count.
6. **P did nothing when it was sent as an Urdu keyboard types it,** as پ. The buttons still work.
