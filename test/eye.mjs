#!/usr/bin/env node
// Looks at the built page as a trainee does: it takes pictures of the cloth in Chromium, and reads
// each crossing from the pixels. A page test can't see what a style sheet does to the drawing.
import assert from "node:assert/strict";
import { openSite } from "./browser.mjs";
import { passTheCloth, showTheMarks } from "./controls.mjs";
import { crossingLights, timesLighter } from "./pixels.mjs";
import { dyes, openRoll, sampleOf } from "./samples.mjs";

// The fault to look at in each grade. The breaks and the misdraws reach the binding, and one missed
// pick is in it.
const faultsByGrade = [
  { broken_end: [0, 0] },
  null,
  { missed_pick: 20 },
  { misdraw: [39, 1] },
  { missed_pick: 7 },
  { broken_end: [49, 5] },
  { misdraw: [9, 0] },
];

// The darkest crossing with weft on top has to be this much lighter than the lightest with warp on
// top, by WCAG's measure, where 1 means that they're equally light.
const leastContrast = 1.2;

// This is worked out apart from the page's own `Draft.face`.
function isWarpOnTop({ draft, fault }, end, pick) {
  if (fault?.broken_end?.[0] === end && pick >= fault.broken_end[1]) return false;
  if (fault?.missed_pick === pick) return true;
  const shaft = fault?.misdraw?.[0] === end ? fault.misdraw[1] : draft.threading[end];
  return (draft.lifts[pick] >> shaft) % 2 === 1;
}

// Checks that each crossing of the cloth with this id shows the right thread, and returns the
// contrast between its two yarns.
async function look(page, id, sample, where) {
  const box = await page.bringIntoView(`#${id} .weave > rect`);
  const { threading, lifts } = sample.draft;
  const rows = await page.run(crossingLights, await page.picture(), box, threading.length, lifts.length);
  const [warp, weft] = [[], []];
  rows.forEach((row, pick) =>
    row.forEach((light, end) => (isWarpOnTop(sample, end, pick) ? warp : weft).push(light)),
  );

  const mean = (lights) => lights.reduce((sum, light) => sum + light) / lights.length;
  const least = timesLighter(Math.min(...weft), Math.max(...warp));
  const name = `#${id} in ${sample.dye}, grade ${sample.grade}, ${where}`;
  assert(least >= leastContrast, `${name}: some crossings have a contrast of only ${least.toFixed(2)}`);
  return timesLighter(mean(weft), mean(warp));
}

await openSite(async (page) => {
  for (const dye of dyes) {
    const samples = faultsByGrade.map((fault, at) => sampleOf(dye, at + 1, fault));

    await page.setDevice({ width: 1280, height: 800, pixelRatio: 1, scheme: "light" });
    let coarser = Infinity;
    for (const [at, sample] of samples.entries()) {
      await openRoll(page, samples, at);
      const contrast = await look(page, "sample", sample, "on a laptop");
      assert(contrast < coarser * 0.95, `${dye} in grade ${sample.grade} is no fainter than the last`);
      coarser = contrast;
    }

    // The hardest to see is the finest cloth on a small screen.
    const finest = samples.at(-1);
    await page.setDevice({ width: 360, height: 640, pixelRatio: 2, scheme: "dark" });
    await openRoll(page, samples, samples.length - 1);
    await look(page, "sample", finest, "on a phone");
    await page.click(passTheCloth);
    await page.click(showTheMarks);
    await look(page, "actual", finest, "on a phone");
    await look(page, "woven", { ...finest, fault: null }, "on a phone");
  }
});
