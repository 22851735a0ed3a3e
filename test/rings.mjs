#!/usr/bin/env node
// Checks in Chromium's pictures that a verdict's rings stand out on each yarn of each dye, and that
// they don't hide the crossings that they go round.
import assert from "node:assert/strict";
import { openSite } from "./browser.mjs";
import { showTheMarks, verdictTag } from "./controls.mjs";
import { crossingLights } from "./pixels.mjs";
import { brokenSample, dyes, flawlessSample, missedSample, openRoll, rejection, sampleOf } from "./samples.mjs";

// This runs in the page. It goes out from the middle of each ring in eight directions, and finds the
// most that any pixel on the way contrasts with the yarn in that middle, among those that the marks
// changed. It gives the least of those contrasts.
async function faintestRing(id, ...pngs) {
  const [marked, bare] = await Promise.all(pngs.map(readPicture));
  const light = (picture, x, y) => picture.lightAt(x * devicePixelRatio, y * devicePixelRatio);
  const contrasts = [...document.querySelectorAll(`#${id} .rings circle`)].flatMap((ring) => {
    const { x, y, width } = ring.getBoundingClientRect();
    const yarn = light(bare, x + width / 2, y + width / 2);
    return Array.from({ length: 8 }, (_, turn) => {
      let most = 1;
      for (let out = 0; out < width / 2 + 3; out += 0.25) {
        const angle = (turn * Math.PI) / 4;
        const place = [x + width / 2 + out * Math.cos(angle), y + width / 2 + out * Math.sin(angle)];
        const mark = light(marked, ...place);
        if (mark !== light(bare, ...place)) most = Math.max(most, contrast(mark, yarn));
      }
      return most;
    });
  });
  return contrasts.length > 0 ? Math.min(...contrasts) : 0;
}

// She has put a pick that was missed in the band down to one in the pattern. So her cloth has rings
// on the band's weft and on the warp, and the sample has them on the pattern's weft.
async function checkRingsStandOut(page, dye, grade) {
  const sample = sampleOf(dye, grade, { missed_pick: 1 });
  const answer = rejection("missed_pick", 0, 6);
  await page.setDevice({ width: 1000, height: 700, pixelRatio: 2, scheme: "light" });
  await openRoll(page, [sample, brokenSample, flawlessSample], 1, answer);
  await page.click(verdictTag);
  await page.bringIntoView("#actual");
  await page.run(() => document.querySelectorAll(".pick-outline").forEach((outline) => outline.remove()));

  const pictures = [];
  for (let turn = 0; turn < 2; turn++) {
    await page.bringIntoView("#actual");
    pictures.push(await page.picture());
    await page.click(showTheMarks);
  }

  for (const id of ["actual", "woven"]) {
    const least = await page.run(faintestRing, id, ...pictures);
    assert(least >= 3, `a ring on #${id} in ${dye}, grade ${grade}, has a contrast of only ${least.toFixed(2)}`);
  }
}

// This runs in the page. It gives the end and the pick of each ring that's wholly in its frame.
function ringsInView(id) {
  const frame = document.getElementById(id).closest(".cloth").getBoundingClientRect();
  return [...document.querySelectorAll(`#${id} .rings circle`)]
    .filter((ring) => {
      const { left, right, top, bottom } = ring.getBoundingClientRect();
      return left > frame.left && right < frame.right && top > frame.top && bottom < frame.bottom;
    })
    .map((ring) => [ring.cx, ring.cy].map((place) => Math.floor(place.baseVal.value / 10)));
}

// Once she zooms in on a phone, the marks leave the middle of each ringed crossing as it was woven.
async function checkRingsHideNothing(page) {
  const flawless = sampleOf("indigo", 6, null);
  const answer = rejection("misdraw", 20, 0);
  await page.setDevice({ width: 360, height: 640, pixelRatio: 2, scheme: "light" });
  await openRoll(page, [flawless, brokenSample, missedSample], 1, answer);
  await page.click(verdictTag);

  for (const scale of [2, 4]) {
    await page.click("[aria-label='Zoom in']");
    for (const id of ["actual", "woven"]) {
      const [pictures, lights] = [[], []];
      for (let turn = 0; turn < 2; turn++) {
        await page.bringIntoView(`.cloth:has(#${id})`);
        const box = await page.run((id) => document.getElementById(id).getBoundingClientRect().toJSON(), id);
        assert.equal(Math.round(box.width), 336 * scale);
        pictures.push(await page.picture());
        lights.push(await page.run(crossingLights, pictures.at(-1), box, 50, 30));
        await page.click(showTheMarks);
      }

      const [marked, bare] = lights;
      const rings = await page.run(ringsInView, id);
      assert(rings.length >= 3 && pictures[0] !== pictures[1], `#${id} shows too few rings`);
      for (const [end, pick] of rings) {
        const change = Math.abs(marked[pick][end] / bare[pick][end] - 1);
        assert(change < 0.02, `in #${id} at ${scale} times, the marks hide end ${end + 1}, pick ${pick + 1}`);
      }
    }
  }
}

await openSite(async (page) => {
  await checkRingsHideNothing(page);
  for (const dye of dyes) {
    for (const grade of [1, 3, 5, 7]) await checkRingsStandOut(page, dye, grade);
  }
});
