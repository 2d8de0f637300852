/* It has room to wrap once, so that the bars don't move when it changes. */
.readiness { display: grid; align-items: center; min-height: 2.8rem; padding-inline: 10px; border-radius: 8px; background: #e3f0ec }
.readiness p { margin: 0; line-height: 1.15rem }
.readiness strong { color: var(--dark-green) }

.bars { display: grid; gap: 8px; margin: 0; padding: 0; list-style: none; font-size: .88rem }
li { display: grid; grid-template-columns: 22px 5.2rem 1fr 3.4rem; gap: 8px; align-items: center; margin: 0 }
.range { text-align: right; white-space: nowrap }

.track {
  display: flex;
  padding-block: 5px;
  background:
    linear-gradient(var(--dark-brown) 0 0) 0 0 / 2px 100% no-repeat,
    linear-gradient(#f0e7d0 0 0) 0 50% / 100% 12px no-repeat;
}

.bar, .band { height: 12px; transition: width .8s }
.bar { background: currentColor }

.band {
  background: repeating-linear-gradient(120deg, currentColor 0 2px, var(--card) 2px 5px);
  box-shadow: inset 0 0 0 1px currentColor;
}

/* Forced colors would take these backgrounds away. */
@media (forced-colors: active) {
  .track {
    --card: Canvas;
    forced-color-adjust: none;
    background-image: linear-gradient(CanvasText 0 0), none;
  }

  .bar, .band { color: CanvasText }
}
