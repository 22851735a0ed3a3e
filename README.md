# Reading Faults in Cloth

A drill for towel mill inspectors. The page weaves a border from a lifting pattern, and usually
plants a fault in it: a broken end (a lengthwise thread), a missed pick (a crosswise one), or an end
that's threaded on the wrong shaft. The trainee says where it is, and what caused it.

- **Inspect.** Tap the flaw, pick its cause and tell the loom fixer, or else pass the cloth. Your
  answer is then woven beside the sample, with each difference ringed. The arrow keys move the mark,
  1 to 3 pick a cause, T tells the fixer, P passes and N goes on.
- **Practice loom.** Plant a fault of your own in any of eleven patterns, and see what it does.
- **Record.** See your level, your misses and false alarms, and which causes you mix up.

It has no server, and keeps your progress in the browser. It's written in Stet, whose pages are
experimental, and it has only been tried in Chromium.

    stet run --watch    # serves it at http://127.0.0.1:8080 (needs Node 22.15 or later)
    stet test
    stet prove
    stet release        # writes the site to site/dist

## The rules, and how they're checked

**Every planted fault changes at least one visible crossing.** It's proved that no sample can hold a
fault that leaves the same thread on top everywhere. Planting passes over such faults, and would
stop with an error if none were left. A test shows that this never happens, for every pattern, cause
and grade of cloth. That the two yarns always differ enough in color is only tested.

**Causes that would produce identical cloth are all accepted.** It's proved that a diagnosis of a
flawed sample is right exactly when some fault of that cause, on the marked thread, weaves the same
cloth, and that the fault chosen to weave beside it matches in just those cases. So the true answer
is never refused, and a mark is never accepted unless its thread runs through every changed
crossing. This really comes up: some looms have a shaft that rests during the border, and an end
that's threaded on it looks broken.

**False alarms are tracked apart from misses.** It's proved that each answer gets the right one of
those names, and that recording one never changes the count of the other.

**Rejecting every sample never raises her level.** It's proved that a roll in which she rejects
everything leaves her level alone, as does one in which she passes everything, and that a perfect
roll raises it unless she's at the top. The exact bar, which is no false alarm and at most one fault
missed or misread, is tested.

**Confused causes return in finer, lower-contrast cloth, mixed with flawless samples.** It's proved
that when she names a wrong cause, the next roll has both that cause and the true one, and a
flawless sample, all one grade above her level. It's also proved that a higher grade has more
threads, and keeps less of the weft's color. That this lowers the measured contrast, and that a cause
keeps returning until she catches it there, are only tested.

The proofs share one definition of which thread is on top (`Draft.face`), which is tested against
cloth worked out by hand. Nothing on the screen is proved. Page tests read the cloth back from its
drawing, along with the marks, the words and the totals. They also try touch, zoom, reloads, two tabs,
and storage that's full or damaged.

## What the brief left open

- A roll has seven samples, with each cause at least once and at least two flawless ones. Second
  looks come after those, and count like any other sample.
- There are six levels, and a level is never lost. A second look is one grade finer than her level,
  so a cause that she confuses again there doesn't get finer still until she moves up.
- The mark has to be on the faulty thread, anywhere along it. She isn't asked where an end broke, or
  which shaft it's on.
- Only the face of the cloth counts. A real broken end would also leave a gap, which isn't drawn.
- Everyone's first roll is the same one.

## The code

It's in site/src. The rules have no vars or views, and each builds on those before it: `loom`,
`grades`, `patterns`, `dyes`, `sample`, `verdict`, `roll`, `dealing`, `record` and `trainee`.
`session` has the state, `floats` and `cloth` draw the yarn, and `drill`, `practice` and `history`
are the three tabs.

It uses Stet's look, icons, tabs, dialog, shortcuts, data table and zoomable frame. The pick glass is
drawn by hand, since it follows the mark where a zoomable frame follows a gesture.
