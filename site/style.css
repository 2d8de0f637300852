@import "stet/look";

@palette { color: #24605a; gray: warm }

:root {
  color-scheme: light;
  --background: light-dark(#fbf4e2, #1c1a16);
  --card: light-dark(#fffdf6, #26231d);
  --edge: #e4d6b8;
  --banana: #f7cd3c;
  --radius: 10px;
  --font-sans: ui-rounded, "Trebuchet MS", Arial, sans-serif;
  --font-heading: Georgia, "DejaVu Serif", serif;
}

main {
  display: grid;
  grid-template-columns: minmax(0, 1fr);
  gap: 12px;
  max-width: 1160px;
  margin: 0 auto;
  padding: 12px 16px 48px;
}

h1 { margin: 0; font-size: 1.5rem; font-weight: 700; color: #24504f }

.warehouse {
  grid-area: 2 / 1;
  position: relative;
  overflow: clip;
  border-radius: 16px;
  background: var(--card);
  box-shadow: 0 0 0 1px var(--edge), 0 10px 30px -14px #5d3b1b66;
}

canvas { display: block; width: 100% }

.emblem { width: 22px; height: 22px; flex: none }

/* These seven columns line up with those of the picture. */
.under-crates { display: grid; grid-template-columns: repeat(7, minmax(0, 1fr)); min-height: 146px }
.under-crates > * { padding: 8px; border-bottom: 1px solid var(--edge) }
.under-crates > * + * { border-left: 1px solid var(--edge) }
.crate-number { display: none; font-size: .8rem; font-weight: 700 }

.figures { display: grid; grid-template-columns: 1fr; gap: 0; align-content: center; margin: 0; padding-inline: 12px; font-size: .85rem }
.figures div { display: flex; justify-content: space-between; gap: 6px }
.figures dd { margin: 0; font-weight: 700 }

main:has(#unwritable-notice p) #unreadable-notice { top: 2.5rem }
.toasts { --toasts-inset: 4.5rem 1rem auto auto }

.result { display: grid; gap: 4px; place-content: center; justify-items: center; text-align: center; font-size: .85rem }
.result small { font-size: .78rem; color: #4b4032 }
.outcome { padding: 1px 10px; border-radius: 99px }
.noticed { display: flex; gap: 2px; min-height: 22px; align-items: center }

.noticed.faint .emblem:first-child { scale: .65 }

.shift-score { display: grid; grid-template-columns: repeat(4, 1fr); gap: 0; margin: 0; text-align: center }
.shift-score div { display: flex; flex-direction: column-reverse; justify-content: start; padding: 12px 4px }
.shift-score dt { color: inherit }
.shift-score dd { margin: 0; font: 700 2rem var(--font-heading) }

.is-find { background: #cdebc0; color: #1c5220 }
.is-miss { background: #fbd0c9; color: #8e1f14 }
.is-false_alarm { background: #ffdfa3; color: #714200 }
.is-correct_pass { background: #e9e6dc; color: #45433b }

.notes { display: grid; grid-area: 3 / 1; grid-template-columns: minmax(0, 1fr) minmax(0, 2.2fr); gap: 12px; align-items: start }
.note { display: grid; grid-template-columns: minmax(0, 1fr); gap: 10px; padding: 16px 18px; border-radius: 16px; background: var(--card); box-shadow: 0 0 0 1px var(--edge) }
.note h2 { font: 700 1.1rem var(--font-heading); color: #24504f }
.note p { font-size: .88rem; color: #5f5443 }

.logbook :is(th, td) { padding: 5px 7px; background: var(--card) }
.logbook th, .logbook th * { white-space: normal }
.logbook td { white-space: nowrap }
.logbook small { display: block; width: 4.7rem; font-size: .75rem; line-height: 1.2; white-space: normal }
.wags { display: grid; grid-template-columns: repeat(6, 50px); column-gap: 3px }
.wags > div { position: relative; display: grid; grid-row: span 3; grid-template-rows: subgrid; justify-items: center; padding: 3px 1px 1px; border-radius: 6px; font-size: .75rem }
.wags .noticed { flex-wrap: wrap; justify-content: center; gap: 0; min-height: 15px }
.wags .reward { padding-bottom: 2px; font-size: .7rem; line-height: 1; text-align: center; white-space: normal }
.wags .emblem { width: 15px; height: 15px }
.logbook :is(th, td):first-child { text-align: left }
.story + .logbook { grid-column: 1 / -1 }

/* There's no room for seven columns here, so the crates' cards wrap. */
@media (max-width: 1040px) {
  .under-crates { grid-template-columns: repeat(3, minmax(0, 1fr)) }
  .crate-number { display: block }
  .figures { grid-column: 1 / -1; grid-template-columns: 1fr 1fr; column-gap: 24px }
  .result { min-height: 120px }
  .notes { grid-template-columns: minmax(0, 1fr) }
}

@media (max-width: 560px) {
  main { padding-inline: 8px }
  .note { padding-inline: 10px }
  .wags { grid-template-columns: repeat(6, 40px); column-gap: 2px }
  .wags .emblem { width: 12px }
  .under-crates:has(select) { grid-template-columns: repeat(2, minmax(0, 1fr)) }
}

/* With no color to give a crate's outcome, the logbook shows the word that a screen reader gets. */
@media (forced-colors: active) {
  .wags { grid-template-columns: repeat(6, 3.4rem) }
  .wags > div { grid-row: span 4; border: 1px solid }
  .wags .sr-only { all: unset; font-size: .7rem; font-weight: 700; line-height: 1.1; text-align: center; white-space: normal }
}
