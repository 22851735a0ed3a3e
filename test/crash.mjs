#!/usr/bin/env node
// Kills the browser soon after she has answered, as a phone that's short of memory would, and opens
// the page again. Chromium may take a minute to put plain local storage on the disk.
import assert from "node:assert/strict";
import { setTimeout as sleep } from "node:timers/promises";
import { openSite } from "./browser.mjs";
import { leaveVerdict, passTheCloth } from "./controls.mjs";

// This runs in the page. What a crash took comes back a moment after the page opens.
async function headingOnceItIs(expected) {
  for (let tries = 0; tries < 500 && (await find("h2")).textContent !== expected; tries++) {
    await new Promise((resolve) => setTimeout(resolve, 20));
  }
  return (await find("h2")).textContent;
}

const fourthSample = "Sample 4 of 7";

await openSite(
  async (page) => {
    for (let answered = 0; answered < 3; answered++) {
      await page.click(passTheCloth);
      await page.click(leaveVerdict);
    }
    assert.equal(await page.run(headingOnceItIs, fourthSample), fourthSample);
    await sleep(3000);
  },
  async (page) => {
    assert.equal(await page.run(headingOnceItIs, fourthSample), fourthSample, "the crash lost her answers");
  },
);
