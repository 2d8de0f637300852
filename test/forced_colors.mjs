#!/usr/bin/env node
// With forced colors on, on black and on white, the evidence still shows. This goes by the pixels
// on the screen.
import assert from "node:assert/strict";
import { withTab } from "./support/chromium.mjs";
import { savesOfGame } from "./support/mabel.mjs";

const contrast = (one, other) => (Math.max(one, other) + 0.05) / (Math.min(one, other) + 0.05);

// Draws a row of pixels as text, with "#" for those that stand out from the page.
const ink = (row, page) => row.map(pixel => contrast(pixel, page) >= 4.5 ? "#" : " ").join("");

const percent = (at, row) => Math.round(100 * at / row.length);

// Finds what the page says by color, and marks the elements that are only words or only paint.
function markEvidence() {
  const shown = [...document.querySelectorAll("main *")]
    .filter(element => element.getBoundingClientRect().width > 1 && !element.closest("button, select"));
  const background = element => getComputedStyle(element).background;
  for (const element of shown.filter(element => element.childElementCount === 0)) {
    const isPainted = background(element) !== background(document.head);
    if (element.textContent.trim() || isPainted) element.classList.add("evidence");
  }

  window.toldApart = shown.flatMap(one => [...one.parentElement.children]
    .filter(other => one.matches("li, div") && other.tagName === one.tagName && shown.includes(other))
    .filter(other => background(other) !== background(one))
    .map(other => [one, other]));
}

// The siblings that color told apart, and that now have the same look and the same words.
function nowAlike() {
  const look = element => {
    const { background, outlineStyle } = getComputedStyle(element);
    const leaves = [element, ...element.querySelectorAll("*")].filter(leaf => leaf.childElementCount === 0);
    const words = leaves.filter(leaf => leaf.offsetWidth > 1).map(leaf => leaf.textContent).join("");
    return [background, outlineStyle, words.replace(/\d/g, "")].join();
  };
  return toldApart.filter(([one, other]) => look(one) === look(other)).map(([one]) => one.outerHTML);
}

await withTab(async tab => {
  const saveAt = await savesOfGame(tab);
  await tab.setWindow(1280, 2600);
  for (const [scheme, page] of [["dark", 0], ["light", 1]]) {
    // Whatever shows in color still shows without it.
    for (const heading of ["Meet Mabel", "Mabel sits", "Knock", "Day 4", "Pallet 3", "Office dog"]) {
      await tab.forceColors(null);
      await tab.open(saveAt(heading));
      await tab.run(markEvidence);
      await tab.forceColors(scheme);
      await tab.run(() => document.getAnimations().forEach(transition => transition.finish()));
      const names = await tab.run(() => [...document.querySelectorAll(".evidence")].map(element => element.outerHTML));
      const pixels = await tab.pixelsOf(".evidence");
      const lost = names.filter((_, index) => !pixels[index].some(row => ink(row, page).includes("#")));
      assert.deepEqual([...lost, ...await tab.run(nowAlike)], [], `${scheme}, at "${heading}": these are lost`);
    }

    await tab.open(saveAt("Meet Mabel"));
    const tracks = await tab.pixelsOf(".track");
    assert.equal(tracks.length, 6);
    for (const track of tracks) {
      const [top, middle] = [ink(track[1], page), ink(track[8], page)];
      assert.match(middle, /^#{8,}( +#+){15,} ?$/, `${scheme}: a range is solid and then striped`);
      assert.match(top, /^ +#{1,3} +$/, `${scheme}: there's one line`);
      assert.ok(Math.abs(percent(top.indexOf("#"), top) - 60) <= 1, `${scheme}: the line is at 60`);
    }

    await tab.open(saveAt("Day 2"));
    const bars = (await tab.pixelsOf(".track")).map(track => ink(track[8], page));
    for (const [cue, trust] of [26, 76, 18, 10, 18, 10].entries()) {
      assert.ok(Math.abs(percent(bars[cue].indexOf(" "), bars[cue]) - trust) <= 1, `${scheme}: a bar is solid to ${trust}`);
    }

    const days = await tab.pixelsOf(".calendar li");
    assert.deepEqual(days.flatMap((day, index) => ink(day[3], page).includes("########") ? [index + 1] : []), [2]);

    const outcomes = await tab.run(() => [...document.querySelectorAll(".wags > div")].map(cell =>
      [...cell.querySelectorAll("span")].find(word => word.innerText && !whatHides(word) && word.offsetWidth > 10)?.innerText));
    assert.deepEqual(outcomes, [
      "Miss", "False alarm", "Miss", "False alarm", "Correct pass", "Correct pass",
      "Correct pass", "Find", "Correct pass", "Correct pass", "Find", "Correct pass",
    ]);

    await tab.open(saveAt("Office dog"));
    const labels = await tab.pixelsOf(".chart text");
    assert.equal(labels.length, 21);
    for (const label of labels) {
      assert.ok(label.some(row => ink(row, page).includes("#")), `${scheme}: a label of the chart has a contrast of 4.5`);
    }
  }
});
