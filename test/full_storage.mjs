#!/usr/bin/env node
// When nothing can be saved, the notice is in sight at every prompt, and covers no control that
// would have been in sight without it.
import assert from "node:assert/strict";
import { withTab } from "./support/chromium.mjs";
import { savesOfGame } from "./support/mabel.mjs";

const windows = [[360, 640, 16], [390, 800, 16], [600, 640, 16], [1280, 800, 16], [360, 640, 24]];
const headings = ["Meet Mabel", "Mabel sits", "Knock", "Caught", "Office dog"];

// A setting is saved too, and changing one leaves the prompt as it is.
function failToSave() {
  Storage.prototype.setItem = () => { throw new DOMException("full", "QuotaExceededError"); };
  document.querySelector("[aria-label=Mute]").click();
}

function faults() {
  const notice = [...document.querySelectorAll("[role=alert]")]
    .find(alert => alert.textContent.includes("couldn't be saved on this device"));
  const controls = [...document.querySelectorAll("button, select")].filter(control => !notice.contains(control));
  const hidden = controls.filter(whatHides);
  notice.style.visibility = "hidden";
  const covered = hidden.filter(control => !whatHides(control));
  notice.style.visibility = "";
  return [notice, ...covered].map(whatHides).filter(Boolean);
}

await withTab(async tab => {
  const saveAt = await savesOfGame(tab);
  for (const [width, height, size] of windows) {
    await tab.setWindow(width, height, size);
    for (const heading of headings) {
      const where = `${width} by ${height} at size ${size}, at "${heading}"`;
      await tab.open(saveAt(heading));
      await tab.run(failToSave);
      await tab.waitFor("[role=alert]");
      assert.deepEqual(await tab.run(faults), [], where);

      // Wherever the page is scrolled to, it's in sight, and keeps clear of the focus.
      await tab.run(() => [...document.querySelectorAll(".prompt button")].at(-1).focus());
      for (let press = 0; press < 36; press++) {
        await tab.pressTab(true);
        const focusFault = await tab.run(() => document.activeElement.matches("button, select") && whatHides(document.activeElement));
        assert.ok(!focusFault, `${where}: ${focusFault}`);
      }
      await tab.run(() => scrollTo(0, 9000));
      assert.equal(await tab.run(() => whatHides(document.querySelector("[role=alert]"))), null, where);
    }
  }
});
