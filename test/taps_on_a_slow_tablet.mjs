#!/usr/bin/env node
// Checks which of a finger's taps count, at full speed and on a tablet that's too slow to keep up. A
// page test can't do that, since it waits for the page after each step.
import assert from "node:assert/strict";
import { setTimeout as sleep } from "node:timers/promises";
import { openSite } from "./browser.mjs";
import { cause, leaveVerdict, passTheCloth } from "./controls.mjs";
import { openExam, openRoll, samplesByTurns } from "./samples.mjs";

const samples = samplesByTurns(20, 6);

const textOf = (page, selector) => page.run(async (selector) => (await find(selector)).textContent, selector);

// Lets the page handle what it has been sent, and draw that.
const settle = (page) => page.bringIntoView("h1");

async function middleOf(page, selector) {
  await settle(page);
  const box = await page.run(async (selector) => (await find(selector)).getBoundingClientRect().toJSON(), selector);
  assert(box.bottom < 820, `${selector} is out of reach`);
  return { x: box.x + box.width / 2, y: box.y + box.height / 2 };
}

async function tapQuickly(page, selector, { times, slowness }) {
  const spot = await middleOf(page, selector);
  await page.slowDown(slowness);
  await page.tap(Array(times).fill(spot), 200);
  await settle(page);
  await page.slowDown(1);
}

async function checkDoubleTapCountsOnce(page, slowness) {
  await openExam(page, samples, [], 6);
  await tapQuickly(page, passTheCloth, { times: 2, slowness });
  assert.equal(await textOf(page, ".hand-in span"), "1 of 20 answered", `at 1/${slowness} speed`);

  await openRoll(page, samples.slice(0, 7), 6, "pass", 6);
  await page.click(passTheCloth);
  await tapQuickly(page, leaveVerdict, { times: 2, slowness });
  assert.equal(await textOf(page, "h2"), "The end of the roll", `at 1/${slowness} speed`);
}

async function checkOtherTapsCount(page, slowness) {
  await openExam(page, samples, [], 6);
  const spot = await middleOf(page, passTheCloth);
  await page.slowDown(slowness);

  // Her taps are a second apart, unless the next screen is late, as it also is on a busy machine.
  const aSecond = sleep(1000);
  await page.tap([spot]);
  await settle(page);
  await Promise.all([aSecond, sleep(700)]);
  await page.tap([spot]);
  await settle(page);
  await page.slowDown(1);
  assert.equal(await textOf(page, ".hand-in span"), "2 of 20 answered", `at 1/${slowness} speed`);

  for (let end = 26; end >= 13; end--) await page.press("ArrowLeft");
  await tapQuickly(page, "[aria-label='Move the mark right']", { times: 3, slowness });
  assert.match(await textOf(page, ".message"), /^End 16,/, `at 1/${slowness} speed`);
}

async function checkFarTapCounts(page) {
  await openExam(page, samples, [], 6);
  const [first, second] = [await middleOf(page, passTheCloth), await middleOf(page, cause(1))];
  assert(Math.hypot(first.x - second.x, first.y - second.y) > 100);
  await page.tap([first, second], 200);
  await settle(page);
  assert.equal(await textOf(page, ".hand-in span"), "1 of 20 answered");
  assert.equal(await textOf(page, "h2"), "Sample 2 of 20");
  assert.equal(await textOf(page, ".causes [aria-pressed=true] b"), "Broken end");
}

await openSite(async (page) => {
  await page.setDevice({ width: 1180, height: 820, pixelRatio: 1, scheme: "light" });
  await page.addTouchScreen();
  await checkFarTapCounts(page);
  for (const slowness of [1, 20]) {
    await checkOtherTapsCount(page, slowness);
    await checkDoubleTapCountsOnce(page, slowness);
  }
});
