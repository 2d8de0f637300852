.crate-controls { display: grid; gap: 6px; align-content: center }

select { width: 100%; min-width: 0; padding-inline: 7px 24px; font-size: .8rem }
select.moldy { background-color: #e6f2dc; font-weight: 600 }

.props { display: grid; grid-template-columns: repeat(4, 1fr); gap: 3px }

.props button {
  display: grid;
  place-items: center;
  min-width: 0;
  height: 38px;
  border: 1px dashed #cdbb95;
  border-radius: 8px;
  cursor: pointer;
}

.props button :global(svg) { opacity: .55; filter: saturate(.35); transition: scale .15s }
.props button:hover :global(svg) { opacity: .85; filter: none }
.props button[aria-pressed=true] { border: 2px solid #24504f; background: #fff1b8 }
.props button[aria-pressed=true] :global(svg) { opacity: 1; filter: none; scale: 1.1 }
