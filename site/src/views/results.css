.result { display: grid; gap: 4px; place-content: center; justify-items: center; text-align: center; font-size: .85rem }
.result small { font-size: .78rem; color: var(--dark-brown) }
.outcome { padding: 1px 10px; border-radius: 99px }

.noticed { display: flex; gap: 2px; min-height: 22px; align-items: center }
.noticed.faint :global(.emblem:first-child) { scale: .65 }

.shift-score { display: grid; grid-template-columns: repeat(4, 1fr); gap: 0; margin: 0; text-align: center }
.shift-score div { display: flex; flex-direction: column-reverse; justify-content: start; padding: 12px 4px }
.shift-score dt { color: inherit }
.shift-score dd { margin: 0; font: 700 2rem var(--font-heading) }

@media (max-width: 1040px) {
  .result { min-height: 120px }
}
