/* The colors, the page's layout, and what several views share. Each view has its own sheet too. */
@import "stet/look";

@palette { color: #24605a; gray: warm }

:root {
  color-scheme: light;
  --background: light-dark(#fbf4e2, #1c1a16);
  --card: light-dark(#fffdf6, #26231d);
  --edge: #e4d6b8;
  --banana: #f7cd3c;
  --green: #24504f;
  --dark-green: #1b3d3c;
  --brown: #5f5443;
  --dark-brown: #4b4032;
  --tan: #cdbb95;
  --charcoal: #45433b;
  --radius: 10px;
  --font-sans: ui-rounded, "Trebuchet MS", Arial, sans-serif;
  --font-heading: Georgia, "DejaVu Serif", serif;
}

main {
  display: grid;
  grid-template-columns: minmax(0, 1fr);
  gap: 12px;
  max-width: 1160px;
  margin: 0 auto;
  padding: 12px 16px 48px;
}

.warehouse {
  grid-area: 2 / 1;
  position: relative;
  overflow: clip;
  border-radius: 16px;
  background: var(--card);
  box-shadow: 0 0 0 1px var(--edge), 0 10px 30px -14px #5d3b1b66;
}

.notes { display: grid; grid-area: 3 / 1; grid-template-columns: minmax(0, 1fr) minmax(0, 2.2fr); gap: 12px; align-items: start }
.toasts { --toasts-inset: 4.5rem 1rem auto auto }

/* The notebook, the logbook and her story are each a note. */
.note { display: grid; grid-template-columns: minmax(0, 1fr); gap: 10px; padding: 16px 18px; border-radius: 16px; background: var(--card); box-shadow: 0 0 0 1px var(--edge) }
.note h2 { font: 700 1.1rem var(--font-heading); color: var(--green) }
.note p { font-size: .88rem; color: var(--brown) }

/* The packing controls and the results both have seven columns, which line up with the picture's. */
.under-crates { display: grid; grid-template-columns: repeat(7, minmax(0, 1fr)); min-height: 146px }
.under-crates > * { padding: 8px; border-bottom: 1px solid var(--edge) }
.under-crates > * + * { border-left: 1px solid var(--edge) }
.crate-number { display: none; font-size: .8rem; font-weight: 700 }
.figures { display: grid; grid-template-columns: 1fr; gap: 0; align-content: center; margin: 0; padding-inline: 12px; font-size: .85rem }
.figures div { display: flex; justify-content: space-between; gap: 6px }
.figures dd { margin: 0; font-weight: 700 }

/* An outcome has the same colors in the results and in the logbook. */
.is-find { background: #cdebc0; color: #1c5220 }
.is-miss { background: #fbd0c9; color: #8e1f14 }
.is-false_alarm { background: #ffdfa3; color: #714200 }
.is-correct_pass { background: #e9e6dc; color: var(--charcoal) }

/* There's no room for seven columns here, so the crates' cards wrap. */
@media (max-width: 1040px) {
  .notes { grid-template-columns: minmax(0, 1fr) }
  .under-crates { grid-template-columns: repeat(3, minmax(0, 1fr)) }
  .crate-number { display: block }
  .figures { grid-column: 1 / -1; grid-template-columns: 1fr 1fr; column-gap: 24px }
}

/* This is a phone. The width has to match `widest_phone` in src/sight/room.stet. */
@media (max-width: 560px) {
  main { padding-inline: 8px }
  .note { padding-inline: 10px }
}
