#!/usr/bin/env node
// Checks in the built page's markup that only the yarn gives a fault away, in a roll or in a test.
import assert from "node:assert/strict";
import { openSite } from "./browser.mjs";
import { answerTag, handIn, passTheCloth } from "./controls.mjs";
import { fourFaults, openExam, openRoll, rejection, samplesByTurns } from "./samples.mjs";

// This runs in the page. It gives all of its markup, apart from the sample's yarn and the random ids.
async function allButTheYarn() {
  await find("#sample");
  const page = document.body.cloneNode(true);
  for (const path of page.querySelectorAll(":is(#sample, #glass) .weave path")) path.removeAttribute("d");
  return page.outerHTML.replace(/[0-9a-f]{8}(-[0-9a-f]+){4}/g, "");
}

// Moving the faults along the roll changes nothing but the yarn, for this sample or those to come.
async function checkNothingTells(page) {
  const pages = new Set();
  for (const turn of fourFaults.keys()) {
    await openRoll(page, samplesByTurns(4, 1, fourFaults, turn), 0);
    await page.bringIntoView("#sample");
    pages.add(await page.run(allButTheYarn));
  }
  assert.equal(pages.size, 1, "something besides the yarn depends on the faults");
}

// The same goes for a test, though moving the faults makes her answers right or wrong, and changes
// how many samples are flawless. Her mark is on end 4 at pick 8, so the causes are pictured there.
async function checkTestIsBlind(page, faults) {
  const sittings = new Set();
  for (const turn of faults.keys()) {
    const samples = samplesByTurns(20, 1, faults, turn);
    samples[19].fault = null;
    await openExam(page, samples, ["pass", rejection("broken_end", 3, 7)]);

    const pages = [];
    for (const control of [answerTag(1), answerTag(2), answerTag(3), passTheCloth, handIn]) {
      await page.click(control);
      await page.bringIntoView("#sample");
      pages.push(await page.run(allButTheYarn));
    }
    assert.equal(new Set(pages).size, 5);
    assert.match(pages[4], /17 samples are unanswered/);
    sittings.add(pages.join());
  }
  assert.equal(sittings.size, 1, "in a test, something besides the yarn depends on the faults");
}

await openSite(async (page) => {
  await checkNothingTells(page);
  await checkTestIsBlind(page, fourFaults);
  // A picture only has this break or this shaft if it has looked at the sample's fault.
  await checkTestIsBlind(page, [null, { broken_end: [3, 7] }, { missed_pick: 7 }, { misdraw: [3, 2] }]);
});
