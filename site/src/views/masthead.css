header { display: flex; flex-wrap: wrap; align-items: center; justify-content: space-between; gap: 6px 16px }
h1 { margin: 0; font-size: 1.5rem; font-weight: 700; color: var(--green) }
.tools { display: flex; gap: 2px }
.tools [aria-pressed=true] { background: var(--banana) }

.calendar { display: flex; gap: 4px; margin: 0; padding: 0; list-style: none }
li { min-width: 26px; margin: 0; padding: 0 8px; border-radius: 13px; background: #eee3c8; color: var(--brown); font-size: .8rem; font-weight: 700; line-height: 26px; text-align: center }
li.past { background: var(--green); color: #fff }
li[aria-current=true] { background: var(--banana); color: #3b2a17; box-shadow: 0 0 0 2px var(--green) }

@media (max-width: 560px) {
  header { gap: 4px }
  h1 { font-size: 1rem }
  .calendar { order: 1; flex-basis: 100%; justify-content: space-between }
}

@media (forced-colors: active) {
  li.past { outline: 1px solid; outline-offset: -1px }
  li[aria-current=true] { forced-color-adjust: none; background: CanvasText; color: Canvas; box-shadow: none }
}
