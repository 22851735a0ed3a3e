#!/usr/bin/env node
// Goes through every screen by double taps, on a page that stalls between the two halves. Whatever
// the layout puts under her finger, the second half has to change nothing.
import assert from "node:assert/strict";
import { setTimeout as sleep } from "node:timers/promises";
import { openSite } from "./browser.mjs";
import {
  agree,
  decline,
  handIn,
  leaveReport,
  leaveVerdict,
  passTheCloth,
  reviewSample,
  startOver,
  startTest,
  tab,
  tellTheFixer,
  verdictTag,
} from "./controls.mjs";
import { brokenSample, flawlessSample, missedSample, openRoll, saveKey } from "./samples.mjs";

// The button that she taps, one that then comes under her finger, and what she should be left with.
const walk = [
  [passTheCloth, leaveVerdict, "A fault got past you"],
  [leaveVerdict, passTheCloth, "Sample 3 of 3"],
  [tellTheFixer, verdictTag, "See the report"],
  [leaveVerdict, leaveReport, "The end of the roll"],
  [reviewSample, leaveVerdict, "Sample 1 of 3"],
  [leaveVerdict, reviewSample, "The end of the roll"],
  [leaveReport, passTheCloth, "Mark the flaw"],
  [tab(3), startOver, "Your level"],
  [startOver, agree, "Start over?"],
  [decline, startOver, "Your level"],
  [tab(4), startTest, "You aren't signed off yet"],
  [startTest, agree, "Start a test?"],
  [agree, passTheCloth, "0 of 20 answered"],
  [tellTheFixer, passTheCloth, "1 of 20 answered"],
  [handIn, decline, "Hand in your test?"],
  [decline, passTheCloth, "1 of 20 answered"],
  [handIn, agree, "Hand in your test?"],
  [agree, reviewSample, "Your latest test"],
];

// This runs in the page. It gives the middle of the first button. Once that's pressed, the page
// moves the second one to `drift` pixels below there, notes how things stand, and stalls.
async function lieInWait(first, second, drift, saveKey) {
  const middle = ({ x, y, width, height }) => ({ x: x + width / 2, y: y + height / 2 });
  const spot = middle((await find(first)).getBoundingClientRect());
  window.state = () => ({ text: document.body.innerText, saved: localStorage.getItem(saveKey) });

  function spring() {
    for (const animation of document.getAnimations()) animation.finish();
    const button = document.querySelector(second);
    const from = middle(button.getBoundingClientRect());
    window.moved = button.closest("dialog") ?? button;
    moved.style.cssText = `translate: ${spot.x - from.x}px ${spot.y + drift - from.y}px; transition: none`;
    if (moved === button) moved.style.cssText += "position: relative; z-index: 9";
    window.afterFirstHalf = state();
    window.isUnderFinger = button.contains(document.elementFromPoint(spot.x, spot.y + drift));
    for (const start = performance.now(); performance.now() < start + 700; );
  }

  addEventListener("click", () => requestAnimationFrame(spring), { once: true, capture: true });
  return spot;
}

// This runs in the page.
function collect() {
  const found = { isUnderFinger, afterFirstHalf, afterBoth: state() };
  moved.style.cssText = "";
  return found;
}

await openSite(async (page) => {
  await page.setDevice({ width: 1180, height: 1300, pixelRatio: 1, scheme: "light" });
  await page.addTouchScreen();
  await openRoll(page, [flawlessSample, brokenSample, missedSample], 1);

  for (const [at, [first, second, expected]] of walk.entries()) {
    if (first === tellTheFixer) for (const key of ["ArrowLeft", "1"]) await page.press(key);
    await page.bringIntoView("h1");
    await sleep(600);

    const drift = at % 2 === 0 ? 0 : 15;
    const spot = await page.run(lieInWait, first, second, drift, saveKey);
    await page.tap([spot, { x: spot.x, y: spot.y + drift }], 200);
    await page.bringIntoView("h1");

    const { isUnderFinger, afterFirstHalf, afterBoth } = await page.run(collect);
    assert(afterFirstHalf.text.includes(expected), `a tap on "${first}" didn't lead to "${expected}"`);
    assert(isUnderFinger, `"${second}" never came under her finger`);
    assert.deepEqual(afterBoth, afterFirstHalf, `a double tap on "${first}" pressed "${second}" too`);
  }
});
