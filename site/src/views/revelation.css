svg { width: 100% }
text { font-size: 12px; fill: #5f5443 }
line { stroke: #cdbb95; stroke-dasharray: 3 4 }
polyline { fill: none; stroke-width: 2.5; stroke-linejoin: round; stroke-linecap: round }
.cue-mold { stroke-width: 5 }
section { align-self: stretch; align-content: start }

@media (max-width: 560px) {
  text { font-size: 18px }
}
