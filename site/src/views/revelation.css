.chart { display: grid; grid-template-columns: minmax(0, 1fr) 88px; padding-left: 28px }
.chart > svg { width: 100%; height: 236px }
svg { overflow: visible }
text { font-size: 12px; fill: var(--brown) }
line { stroke: var(--tan); stroke-dasharray: 3 4 }
path { fill: none }
polyline { fill: none; stroke-width: 2.5; stroke-linejoin: round; stroke-linecap: round; vector-effect: non-scaling-stroke }
.cue-mold { stroke-width: 4 }
section { align-self: stretch; align-content: start }

/* Any larger, and the guard's two captions would touch. */
@media (max-width: 359px) {
  text { font-size: 10px }
}

@media (forced-colors: active) {
  text { fill: CanvasText }
}
