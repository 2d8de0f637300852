// Mabel's game, played through the page: the row that she comes with every day, a treat for each
// find, and blue tape for every guess.
const crate = (contents, ...props) => ({ contents, props });
const row = [
  crate("fresh"), crate("rotten", "tape", "sandwich"), crate("fresh", "puddle"),
  crate("fresh"), crate("rotten", "tape", "sticker"), crate("fresh"),
];

const firstMorning = JSON.stringify({
  puppy: {
    seed: 0, name: "Mabel", habit: "tape", inspection_days: [1, 4, 7],
    mishaps: [{ day: 4, prop: "sandwich" }, { day: 7, prop: "sticker" }],
  },
  mind: { levels: [10, 60, 10, 10, 10, 10] },
  day: 1, phase: "planning", layout: { row }, search: { row, visits: [] }, diary: [],
});

// Plays to the end, and yields the heading and the save at each prompt that has a button.
// `meanwhile` runs in the page just after each press.
export async function* play(tab, meanwhile = () => {}) {
  await tab.open(firstMorning);
  await tab.run(() => {
    // Each frame counts as a quarter of a second, which is the most that the page allows.
    const nextFrame = requestAnimationFrame;
    window.requestAnimationFrame = draw => nextFrame(time => draw(time * 100));
    document.querySelector("[aria-label='Hurry her up']").click();
  });

  for (;;) {
    await tab.waitFor(".choices button");
    const stop = await tab.run(() => ({
      heading: document.querySelector(".prompt h2").textContent,
      save: localStorage.course,
    }));
    yield stop;
    if (JSON.parse(stop.save).phase === "graduated") return;
    await tab.run(() => {
      (document.querySelector(".choices .primary") ?? document.querySelector(".choices button")).click();
    });
    await tab.run(meanwhile);
  }
}

// Plays to the end, and gives a function that finds the save at the first heading that starts so.
export async function savesOfGame(tab) {
  const stops = await Array.fromAsync(play(tab));
  return start => stops.find(stop => stop.heading.startsWith(start)).save;
}
