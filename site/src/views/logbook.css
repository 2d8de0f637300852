/* At the ending, her story has taken its place beside the notebook. */
:global(.story) + .logbook { grid-column: 1 / -1 }

.logbook :global(:is(th, td)) { padding: 5px 7px; background: var(--card) }
.logbook :global(:is(th, td):first-child) { text-align: left }
.logbook :global(th), .logbook :global(th *) { white-space: normal }
.logbook :global(td) { white-space: nowrap }
.logbook small { display: block; width: 4.7rem; font-size: .75rem; line-height: 1.2; white-space: normal }

.wags { display: grid; grid-template-columns: repeat(6, 50px); column-gap: 3px }
.wags > div { position: relative; display: grid; grid-row: span 3; grid-template-rows: subgrid; justify-items: center; padding: 3px 1px 1px; border-radius: 6px; font-size: .75rem }
.wags :global(.noticed) { flex-wrap: wrap; justify-content: center; gap: 0; min-height: 15px }
.wags :global(.emblem) { width: 15px; height: 15px }
.wags .reward { padding-bottom: 2px; font-size: .7rem; line-height: 1; text-align: center; white-space: normal }

@media (max-width: 560px) {
  .wags { grid-template-columns: repeat(6, 40px); column-gap: 2px }
  .wags :global(.emblem) { width: 12px }
}

/* With no color to give a crate's outcome, the logbook shows the word that a screen reader gets. */
@media (forced-colors: active) {
  .wags { grid-template-columns: repeat(6, 3.4rem) }
  .wags > div { grid-row: span 4; border: 1px solid }
  .wags .sr-only { all: unset; font-size: .7rem; font-weight: 700; line-height: 1.1; text-align: center; white-space: normal }
}
