#!/usr/bin/env node
// With large text on a small phone, the crates can still be packed, by touch or by keyboard.
import assert from "node:assert/strict";
import { withTab } from "./support/chromium.mjs";
import { savesOfGame } from "./support/mabel.mjs";

const controls = "main button, main select";

async function checkReach(tab, where) {
  const unseen = await tab.run(selector => neverInSight(selector), `${controls}, .forecast, .prompt :is(h2, p)`);
  assert.deepEqual(unseen, [], `${where}: these can't be scrolled into sight`);

  const count = await tab.run(selector => {
    document.querySelector(selector).focus();
    return document.querySelectorAll(selector).length;
  }, controls);
  for (const isBackward of [false, true]) {
    for (let press = 1; press < count; press++) {
      await tab.pressTab(isBackward);
      assert.equal(await tab.run(() => whatHides(document.activeElement)), null, `${where}, with the focus`);
    }
  }
}

await withTab(async tab => {
  const saveAt = await savesOfGame(tab);
  for (const [width, height] of [[360, 640], [375, 667], [390, 800]]) {
    await tab.setWindow(width, height, 24);
    for (const heading of ["Meet Mabel", "Day 4"]) {
      await tab.open(saveAt(heading));
      assert.equal(await tab.run(() => getComputedStyle(document.documentElement).fontSize), "24px");
      assert.equal(await tab.run(() => document.querySelectorAll(".crate-controls :is(select, button)").length), 30);
      await checkReach(tab, `${width} by ${height} at size 24, at "${heading}"`);
    }
  }
});
