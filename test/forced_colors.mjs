#!/usr/bin/env node
// With forced colors on, on black and on white, the evidence still shows. This goes by the pixels
// on the screen.
import assert from "node:assert/strict";
import { withTab } from "./support/chromium.mjs";
import { savesOfGame } from "./support/mabel.mjs";

const contrast = (one, other) => (Math.max(one, other) + 0.05) / (Math.min(one, other) + 0.05);

// Draws a row of pixels as text, with "#" for those that stand out from the page.
const ink = (row, page) => row.map(pixel => contrast(pixel, page) >= 4.5 ? "#" : " ").join("");

const percent = (at, row) => Math.round(100 * at / row.length);

await withTab(async tab => {
  const saveAt = await savesOfGame(tab);
  await tab.setWindow(1280, 2400);
  for (const [scheme, page] of [["dark", 0], ["light", 1]]) {
    await tab.forceColors(scheme);

    await tab.open(saveAt("Meet Mabel"));
    const tracks = await tab.pixelsOf(".track");
    assert.equal(tracks.length, 6);
    for (const track of tracks) {
      const [top, middle] = [ink(track[1], page), ink(track[8], page)];
      assert.match(middle, /^#{8,}( +#+){15,} ?$/, `${scheme}: a range is solid and then striped`);
      assert.match(top, /^ +#{1,3} +$/, `${scheme}: there's one line`);
      assert.ok(Math.abs(percent(top.indexOf("#"), top) - 60) <= 1, `${scheme}: the line is at 60`);
    }

    await tab.open(saveAt("Day 2"));
    const bars = (await tab.pixelsOf(".track")).map(track => ink(track[8], page));
    for (const [cue, trust] of [26, 76, 18, 10, 18, 10].entries()) {
      assert.ok(Math.abs(percent(bars[cue].indexOf(" "), bars[cue]) - trust) <= 1, `${scheme}: a bar is solid to ${trust}`);
    }

    const days = await tab.pixelsOf(".calendar li");
    assert.deepEqual(days.flatMap((day, index) => ink(day[3], page).includes("########") ? [index + 1] : []), [2]);

    const outcomes = await tab.run(() => [...document.querySelectorAll(".wags > div")].map(cell =>
      [...cell.querySelectorAll("span")].find(word => word.innerText && !whatHides(word) && word.offsetWidth > 10)?.innerText));
    assert.deepEqual(outcomes, [
      "Miss", "False alarm", "Miss", "False alarm", "Correct pass", "Correct pass",
      "Correct pass", "Find", "Correct pass", "Correct pass", "Find", "Correct pass",
    ]);

    await tab.open(saveAt("Office dog"));
    const labels = await tab.pixelsOf(".chart text");
    assert.equal(labels.length, 21);
    for (const label of labels) {
      assert.ok(label.some(row => ink(row, page).includes("#")), `${scheme}: a label of the chart has a contrast of 4.5`);
    }
  }
});
