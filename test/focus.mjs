#!/usr/bin/env node
// Goes round the first sample's bench with the Tab key, and checks in Chromium's pictures that she
// can see where the focus is at each stop.
import assert from "node:assert/strict";
import { openSite } from "./browser.mjs";

// This runs in the page. It counts the pixels whose lightness differs by a contrast of 2 or more.
async function changedPixels(...pngs) {
  const pictures = await Promise.all(pngs.map(readPicture));
  const [one, other] = pictures.map((picture) => picture.lightsIn(0, 0, picture.width, picture.height));
  return one.filter((light, at) => contrast(light, other[at]) >= 2).length;
}

// This runs in the page. It names the focused element, unless the focus has been all the way round.
function nextStop() {
  const element = document.activeElement;
  if (element === document.body || element.wasFocused) return null;
  element.wasFocused = true;
  return element.ariaLabel ?? (element.className || element.textContent.slice(0, 20));
}

for (const scheme of ["light", "dark"]) {
  await openSite(async (page) => {
    await page.setDevice({ width: 1280, height: 1200, pixelRatio: 1, scheme });
    await page.bringIntoView("#sample");
    await page.press("ArrowLeft"); // The glass has its buttons once there's a mark.
    await page.bringIntoView("#glass");
    const unfocused = await page.picture();

    const [stops, unseen] = [[], []];
    for (let stop; await page.press("Tab"), (stop = await page.run(nextStop)); ) {
      const { width, height } = await page.bringIntoView(":focus");
      const changed = await page.run(changedPixels, unfocused, await page.picture());
      stops.push(stop);

      // That's as much as a thin line half of the way round it.
      if (changed < width + height) unseen.push(stop);
    }

    assert(stops.includes("Zoom in") && stops.includes("Move the mark up"), `Tab only reached ${stops}`);
    assert.deepEqual(unseen, [], `in ${scheme} mode, the focus can't be seen on ${unseen.join(", ")}`);
  });
}
