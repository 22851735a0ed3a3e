#!/usr/bin/env node
// Looks at the built page as a trainee does: it takes pictures of the cloth in Chromium, and reads
// each crossing from the pixels. A page test can't see what a style sheet does to the drawing.
import assert from "node:assert/strict";
import { openSite } from "./browser.mjs";
import { answerTag, handIn, passTheCloth, showTheMarks, verdictTag } from "./controls.mjs";
import { crossingLights, timesLighter } from "./pixels.mjs";
import {
  brokenSample,
  dyes,
  fourFaults,
  missedSample,
  openExam,
  openRoll,
  rejection,
  sampleOf,
  samplesByTurns,
} from "./samples.mjs";

// The fault to look at in each grade. The breaks and the misdraws reach the binding, and one missed
// pick is in it.
const faultsByGrade = [
  { broken_end: [0, 0] },
  null,
  { missed_pick: 20 },
  { misdraw: [39, 1] },
  { missed_pick: 7 },
  { broken_end: [49, 5] },
  { misdraw: [9, 0] },
];

// The darkest crossing with weft on top has to be this much lighter than the lightest with warp on
// top, by WCAG's measure, where 1 means that they're equally light.
const leastContrast = 1.2;

// This is worked out apart from the page's own `Draft.face`.
function isWarpOnTop({ draft, fault }, end, pick) {
  if (fault?.broken_end?.[0] === end && pick >= fault.broken_end[1]) return false;
  if (fault?.missed_pick === pick) return true;
  const shaft = fault?.misdraw?.[0] === end ? fault.misdraw[1] : draft.threading[end];
  return (draft.lifts[pick] >> shaft) % 2 === 1;
}

// Checks that each crossing of the cloth with this id shows the right thread, and returns the
// contrast between its two yarns.
async function look(page, id, sample, where) {
  const box = await page.bringIntoView(`#${id} .weave > rect`);
  const { threading, lifts } = sample.draft;
  const rows = await page.run(crossingLights, await page.picture(), box, threading.length, lifts.length);
  const [warp, weft] = [[], []];
  rows.forEach((row, pick) =>
    row.forEach((light, end) => (isWarpOnTop(sample, end, pick) ? warp : weft).push(light)),
  );

  const mean = (lights) => lights.reduce((sum, light) => sum + light) / lights.length;
  const least = timesLighter(Math.min(...weft), Math.max(...warp));
  const name = `#${id} in ${sample.dye}, grade ${sample.grade}, ${where}`;
  assert(least >= leastContrast, `${name}: some crossings have a contrast of only ${least.toFixed(2)}`);
  return timesLighter(mean(weft), mean(warp));
}

// This runs in the page. It gives all of its markup, apart from the sample's yarn and the random ids.
async function allButTheYarn() {
  await find("#sample");
  const page = document.body.cloneNode(true);
  for (const path of page.querySelectorAll(":is(#sample, #glass) .weave path")) path.removeAttribute("d");
  return page.outerHTML.replace(/[0-9a-f]{8}(-[0-9a-f]+){4}/g, "");
}

// Moving the faults along the roll changes nothing but the yarn, for this sample or those to come.
async function checkNothingTells(page) {
  const pages = new Set();
  for (const turn of fourFaults.keys()) {
    await openRoll(page, samplesByTurns(4, 1, fourFaults, turn), 0);
    await page.bringIntoView("#sample");
    pages.add(await page.run(allButTheYarn));
  }
  assert.equal(pages.size, 1, "something besides the yarn depends on the faults");
}

// The same goes for a test, though moving the faults makes her answers right or wrong, and changes
// how many samples are flawless. Her mark is on end 4 at pick 8, so the causes are pictured there.
async function checkTestIsBlind(page, faults) {
  const sittings = new Set();
  for (const turn of faults.keys()) {
    const samples = samplesByTurns(20, 1, faults, turn);
    samples[19].fault = null;
    await openExam(page, samples, ["pass", rejection("broken_end", 3, 7)]);

    const pages = [];
    for (const control of [answerTag(1), answerTag(2), answerTag(3), passTheCloth, handIn]) {
      await page.click(control);
      await page.bringIntoView("#sample");
      pages.push(await page.run(allButTheYarn));
    }
    assert.equal(new Set(pages).size, 5);
    assert.match(pages[4], /17 samples are unanswered/);
    sittings.add(pages.join());
  }
  assert.equal(sittings.size, 1, "in a test, something besides the yarn depends on the faults");
}

// This runs in the page. It gives the end and the pick of each ring that's wholly in its frame.
function ringsInView(id) {
  const frame = document.getElementById(id).closest(".cloth").getBoundingClientRect();
  return [...document.querySelectorAll(`#${id} .rings circle`)]
    .filter((ring) => {
      const { left, right, top, bottom } = ring.getBoundingClientRect();
      return left > frame.left && right < frame.right && top > frame.top && bottom < frame.bottom;
    })
    .map((ring) => [ring.cx, ring.cy].map((place) => Math.floor(place.baseVal.value / 10)));
}

// Once she zooms in on a phone, the marks leave the middle of each ringed crossing as it was woven.
async function checkRingsHideNothing(page) {
  const flawless = sampleOf("indigo", 6, null);
  const answer = rejection("misdraw", 20, 0);
  await page.setDevice({ width: 360, height: 640, pixelRatio: 2, scheme: "light" });
  await openRoll(page, [flawless, brokenSample, missedSample], 1, answer);
  await page.click(verdictTag);

  for (const scale of [2, 4]) {
    await page.click("[aria-label='Zoom in']");
    for (const id of ["actual", "woven"]) {
      const [pictures, lights] = [[], []];
      for (let turn = 0; turn < 2; turn++) {
        await page.bringIntoView(`.cloth:has(#${id})`);
        const box = await page.run((id) => document.getElementById(id).getBoundingClientRect().toJSON(), id);
        assert.equal(Math.round(box.width), 336 * scale);
        pictures.push(await page.picture());
        lights.push(await page.run(crossingLights, pictures.at(-1), box, 50, 30));
        await page.click(showTheMarks);
      }

      const [marked, bare] = lights;
      const rings = await page.run(ringsInView, id);
      assert(rings.length >= 3 && pictures[0] !== pictures[1], `#${id} shows too few rings`);
      for (const [end, pick] of rings) {
        const change = Math.abs(marked[pick][end] / bare[pick][end] - 1);
        assert(change < 0.02, `in #${id} at ${scale} times, the marks hide end ${end + 1}, pick ${pick + 1}`);
      }
    }
  }
}

await openSite(async (page) => {
  await checkNothingTells(page);
  await checkTestIsBlind(page, fourFaults);
  // A picture only has this break or this shaft if it has looked at the sample's fault.
  await checkTestIsBlind(page, [null, { broken_end: [3, 7] }, { missed_pick: 7 }, { misdraw: [3, 2] }]);
  await checkRingsHideNothing(page);

  for (const dye of dyes) {
    const samples = faultsByGrade.map((fault, at) => sampleOf(dye, at + 1, fault));

    await page.setDevice({ width: 1280, height: 800, pixelRatio: 1, scheme: "light" });
    let coarser = Infinity;
    for (const [at, sample] of samples.entries()) {
      await openRoll(page, samples, at);
      const contrast = await look(page, "sample", sample, "on a laptop");
      assert(contrast < coarser * 0.95, `${dye} in grade ${sample.grade} is no fainter than the last`);
      coarser = contrast;
    }

    // The hardest to see is the finest cloth on a small screen.
    const finest = samples.at(-1);
    await page.setDevice({ width: 360, height: 640, pixelRatio: 2, scheme: "dark" });
    await openRoll(page, samples, samples.length - 1);
    await look(page, "sample", finest, "on a phone");
    await page.click(passTheCloth);
    await page.click(showTheMarks);
    await look(page, "actual", finest, "on a phone");
    await look(page, "woven", { ...finest, fault: null }, "on a phone");
  }
});
