#!/usr/bin/env node
// At font sizes 16 to 24, in windows of 360 by 640 and up, everything can be scrolled into sight,
// and nothing covers the control that has the focus.
import assert from "node:assert/strict";
import { withTab } from "./support/chromium.mjs";
import { savesOfGame } from "./support/mabel.mjs";

const controls = "main button, main select";

// The cards are two, three or seven across, so these have the narrowest window of each layout.
const windows = [[360, 640], [375, 667], [390, 800], [561, 640], [1041, 640]];
const laterPrompts = ["Mabel sits", "Knock", "Caught", "Day 2", "Pallet 3", "Office dog"];

async function checkFocus(tab, where) {
  const fault = await tab.run(
    selector => document.activeElement.matches(selector) ? whatHides(document.activeElement) : null,
    controls,
  );
  assert.equal(fault, null, `${where}, with the focus`);
}

async function checkReach(tab, where) {
  await checkFocus(tab, where);
  const unseen = await tab.run(selector => neverInSight(selector), `${controls}, .forecast, .prompt :is(h2, p)`);
  assert.deepEqual(unseen, [], `${where}: these can't be scrolled into sight`);

  const count = await tab.run(selector => {
    document.querySelector(selector).focus();
    return document.querySelectorAll(selector).length;
  }, controls);
  for (const isBackward of [false, true]) {
    for (let press = 1; press < count; press++) {
      await tab.pressTab(isBackward);
      await checkFocus(tab, where);
    }
  }
}

await withTab(async tab => {
  const saveAt = await savesOfGame(tab);
  for (const [width, height] of windows) {
    await tab.setWindow(width, height, 24);
    for (const heading of ["Meet Mabel", "Day 4"]) {
      await tab.open(saveAt(heading));
      assert.equal(await tab.run(() => getComputedStyle(document.documentElement).fontSize), "24px");
      assert.equal(await tab.run(() => document.querySelectorAll(".crate-controls :is(select, button)").length), 30);
      await checkReach(tab, `${width} by ${height} at size 24, at "${heading}"`);
    }
  }

  // The window and the font can change while the page is open.
  for (const size of [16, 18, 20, 22]) {
    await tab.open(saveAt("Day 4"));
    for (const [width, height] of [[360, 640], [561, 640]]) {
      await tab.setWindow(width, height, size);
      await tab.settle();
      await checkReach(tab, `${width} by ${height} at size ${size}`);
    }
  }

  // Another device's font can be wider, which the spacing stands in for.
  await tab.setWindow(1041, 640, 24);
  await tab.open(saveAt("Day 4"));
  await tab.run(() => { document.body.style.letterSpacing = "2px"; });
  await tab.settle();
  await checkReach(tab, "with wide letters");

  await tab.setWindow(360, 640, 24);
  for (const heading of laterPrompts) {
    await tab.open(saveAt(heading));
    await checkReach(tab, `at "${heading}"`);
  }

  await tab.open("a save that can't be read");
  assert.equal(await tab.run(() => whatHides(document.querySelector("#unreadable-notice"))), null);
  await checkReach(tab, "with a save that can't be read");

  // All five props are out, so each of these is refused with a toast.
  await tab.open(saveAt("Meet Mabel"));
  for (const crate of [6, 4, 1]) {
    await tab.run(label => {
      const button = document.querySelector(`[aria-label="${label}"]`);
      button.focus();
      const nextToastAt = Math.max(140, document.querySelector(".toasts").getBoundingClientRect().bottom);
      scrollBy(0, button.getBoundingClientRect().top - nextToastAt - 10);
      button.click();
    }, `Puddle on crate ${crate}`);
    await tab.settle();
    await checkFocus(tab, "under a toast");
  }
});
