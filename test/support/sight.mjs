// What a player can see. `withTab` puts these functions in the page, for a test's code to call there.

// Says what keeps the element from being wholly in sight, or gives null if nothing does.
export function whatHides(element) {
  const box = element.getBoundingClientRect();
  const { clientWidth, clientHeight } = document.documentElement;
  const name = element.ariaLabel ?? element.textContent;
  if (box.top < -1 || box.left < -1 || box.bottom > clientHeight + 1 || box.right > clientWidth + 1) {
    return `"${name}" is outside the window`;
  }

  // These keep clear of a rounded corner.
  const [middleX, middleY] = [box.left + box.width / 2, box.top + box.height / 2];
  const points = [
    [middleX, box.top + 2], [middleX, middleY], [middleX, box.bottom - 2],
    [box.left + 2, middleY], [box.right - 2, middleY],
  ];
  const cover = points.map(([x, y]) => document.elementFromPoint(x, y)).find(top => !element.contains(top));
  return cover === undefined ? null : `"${name}" is under ${cover?.cloneNode().outerHTML}`;
}

// The names of the matches that aren't wholly in sight at any place that the page can scroll to.
export function neverInSight(selector) {
  const start = scrollY;
  let unseen = [...document.querySelectorAll(selector)];
  for (let y = 0; y < document.documentElement.scrollHeight && unseen.length > 0; y += 8) {
    scrollTo(0, y);
    unseen = unseen.filter(whatHides);
  }
  scrollTo(0, start);
  return unseen.map(element => element.ariaLabel ?? element.textContent);
}
