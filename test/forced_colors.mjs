#!/usr/bin/env node
// Checks in Chromium's pictures that the page can be read in high-contrast mode.
import assert from "node:assert/strict";
import { openSite } from "./browser.mjs";
import {
  agree,
  answerTag,
  cause,
  handIn,
  leaveVerdict,
  passTheCloth,
  startOver,
  tab,
  tellTheFixer,
} from "./controls.mjs";
import { contrast } from "./pixels.mjs";
import {
  brokenSample,
  flawlessSample,
  missedSample,
  openExam,
  openRoll,
  rejection,
  samplesByTurns,
} from "./samples.mjs";

const leastContrast = 4.5;

// This runs in the page. For each piece of text inside the selector, it gives the contrast between
// the commonest color in its box, which is what's behind it, and the color that's farthest from that.
async function contrasts(png, selector) {
  const picture = await readPicture(png);
  const found = [];
  const texts = document.createTreeWalker(await find(selector), NodeFilter.SHOW_TEXT);
  while (texts.nextNode()) {
    const [words, parent] = [texts.currentNode.data.trim(), texts.currentNode.parentElement];
    const range = new Range();
    range.selectNode(texts.currentNode);
    const box = range.getClientRects()[0];
    if (!words || !box || !parent.checkVisibility() || parent.closest(":disabled, [aria-disabled=true], .sr-only")) continue;

    const lights = picture.lightsIn(...[box.x, box.y, box.width, box.height].map((pixels) => pixels * devicePixelRatio));
    const counts = new Map();
    for (const light of lights) counts.set(light, (counts.get(light) ?? 0) + 1);
    const [[behind]] = [...counts].sort((one, other) => other[1] - one[1]);
    found.push({ words, contrast: Math.max(...[...counts.keys()].map((light) => contrast(light, behind))) });
  }
  return found;
}

async function checkReadable(page, selector, where) {
  await page.bringIntoView(selector);
  const found = await page.run(contrasts, await page.picture(), selector);
  const faint = found.filter((text) => text.contrast < leastContrast);
  assert(found.length > 0, `there's no text ${where}`);
  assert(faint.length === 0, `${where}: ${faint.map((text) => `"${text.words}" has ${text.contrast.toFixed(2)}`).join(", ")}`);
}

// This runs in the page. It gives the lightness of the pixel just inside each cause's right edge.
async function edgeLights(png) {
  const picture = await readPicture(png);
  return [...document.querySelectorAll(".causes button")].map((button) => {
    const { right, y, height } = button.getBoundingClientRect();
    return picture.lightAt((right - 3) * devicePixelRatio, (y + height / 2) * devicePixelRatio);
  });
}

async function checkCauses(page, where) {
  for (const picked of [0, 1, 2]) {
    await page.click(cause(picked + 1));
    await checkReadable(page, ".causes", where);
    const lights = await page.run(edgeLights, await page.picture());
    const unlike = lights.filter((light) => contrast(light, lights[picked]) >= 3);
    assert.equal(unlike.length, 2, `${where}, cause ${picked + 1} doesn't look picked`);
  }
}

// Every word that she can come to, with each kind of tag, verdict and warning among them.
async function checkEveryScreen(page, scheme) {
  async function checkAfter(...controls) {
    for (const control of controls) await page.click(control);
    const isAsking = await page.run(() => document.querySelector("dialog[open]") !== null);
    await checkReadable(page, isAsking ? "dialog" : "body", `in the ${scheme} theme, after "${controls.at(-1)}"`);
  }

  await openRoll(page, [brokenSample, flawlessSample, missedSample], 1);
  await checkAfter(passTheCloth);
  await checkAfter(leaveVerdict, "summary");
  await page.press("ArrowLeft");
  await checkAfter(cause(3));
  await checkAfter(tellTheFixer);
  await checkAfter(leaveVerdict);
  for (const number of [2, 4, 3]) await checkAfter(tab(number));
  await checkAfter(startOver);

  const broken = rejection("broken_end", 3, 7);
  await openExam(page, samplesByTurns(20, 1), ["pass", broken, broken]);
  await checkAfter(answerTag(2), cause(3));
  await checkAfter(handIn);
  await checkAfter(agree);
}

for (const scheme of ["light", "dark"]) {
  await openSite(async (page) => {
    await page.setDevice({ width: 1000, height: 1600, pixelRatio: 2, scheme, forcedColors: "active" });
    await checkEveryScreen(page, scheme);
    await openRoll(page, [brokenSample, flawlessSample, missedSample], 0);
    await page.bringIntoView("#sample");
    await page.press("ArrowLeft");
    await checkCauses(page, `on the ${scheme} bench`);
    await page.click(tab(2));
    await checkCauses(page, `on the ${scheme} practice loom`);
  });
}
