#!/usr/bin/env node
// With ordinary text, each new prompt's heading and buttons are in sight, wherever the page had been
// scrolled to, and after a reload too.
import assert from "node:assert/strict";
import { withTab } from "./support/chromium.mjs";
import { play } from "./support/mabel.mjs";

const windows = [[360, 640], [390, 800], [600, 640], [1280, 640]];

const hiddenParts = () => [...document.querySelectorAll(".prompt :is(h2, button)")].map(whatHides).filter(Boolean);

// Goes a different way down the page each time, from its top to its end.
function scrollAway() {
  window.scrolls = (window.scrolls ?? 0) + 1;
  scrollTo(0, [0, 300, 600, 900, 9000][window.scrolls % 5]);
}

// A prompt that follows at once can't be scrolled away from before it comes.
const scrollAwayIfSheWalks = `() => document.querySelector(".choices button") || (${scrollAway})()`;

await withTab(async tab => {
  for (const [width, height] of windows) {
    await tab.setWindow(width, height);
    const stops = [];
    for await (const stop of play(tab, scrollAwayIfSheWalks)) {
      assert.deepEqual(await tab.run(hiddenParts), [], `${width} by ${height}, at "${stop.heading}"`);
      stops.push(stop);
      await tab.run(scrollAway);
    }

    // The first day has every kind of prompt but the ending.
    for (const { heading, save } of [...stops.slice(0, 6), stops.at(-1)]) {
      await tab.open(save);
      await tab.run(() => scrollTo(0, 9000));
      await tab.reload();
      assert.deepEqual(await tab.run(hiddenParts), [], `${width} by ${height}, reloaded at "${heading}"`);
    }
  }
});
