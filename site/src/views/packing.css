.cupboard { display: grid; gap: 4px; align-content: space-around; padding-inline: 0 }
.cupboard p { margin: 0 12px; font-size: .75rem; line-height: 1.25; color: var(--brown) }

.crate-controls { display: grid; grid-template-columns: minmax(0, 1fr); gap: 6px; align-content: center }

select { width: 100%; min-width: 0; padding-inline: 7px 24px; font-size: .8rem }
select.moldy { background-color: #e6f2dc; font-weight: 600 }

.props { display: grid; grid-template-columns: repeat(4, 1fr); gap: 3px }

.props button {
  display: grid;
  place-items: center;
  min-width: 0;
  height: 38px;
  border: 1px dashed var(--tan);
  border-radius: 8px;
  cursor: pointer;
}

.props button :global(svg) { opacity: .55; filter: saturate(.35); transition: scale .15s }
.props button:hover :global(svg) { opacity: .85; filter: none }
.props button[aria-pressed=true] { border: 2px solid var(--green); background: #fff1b8 }
.props button[aria-pressed=true] :global(svg) { opacity: 1; filter: none; scale: 1.1 }

/* It's always two lines high, so that no control moves when it changes. */
.forecast { padding-block: 2px; border: 1px solid transparent; border-radius: 8px; font-size: .8rem; line-height: 1rem; text-align: center; white-space: nowrap }
.forecast strong { display: block }
.will_sit { background: #bfe0d7; color: var(--dark-green) }
.might_sit { background: repeating-linear-gradient(120deg, #d9ebe6 0 4px, #f1f8f5 4px 8px); color: var(--dark-green) }
.will_walk_on { background: #f0ede3; color: var(--charcoal) }

@media (max-width: 1040px) {
  .cupboard { grid-column: 1 / -1 }
}

@media (max-width: 560px) {
  .under-crates { grid-template-columns: repeat(2, minmax(0, 1fr)) }
}
