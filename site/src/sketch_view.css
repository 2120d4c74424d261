svg { display: block; width: 100%; height: auto; break-inside: avoid }

line { stroke: #33403f; stroke-width: 1; pointer-events: none }
text { fill: #17302d; font: 11px var(--typed) }
.figure { dominant-baseline: central }
.place { fill: #55625f; font-size: 10px; text-anchor: middle }
.hint { fill: #5d6b69; font: 15px var(--font-sans); text-anchor: middle }

.panel { --metal: #bfdad0; --edge: #3e6b61; cursor: pointer }
.panel:hover { --metal: #dcefe7 }
.metal { fill: var(--metal); stroke: var(--edge); stroke-width: 0.9 }
.overhang { fill: var(--edge); stroke: var(--edge); stroke-width: 0.9 }

.panel.chosen { --metal: #fbe88a; --edge: #8a6d00 }
.panel.doubted { --metal: #ff9d85; --edge: var(--alarm) }
.doubted text { fill: #5c0d02; font-weight: 700 }

.penciled { fill: #27348b14; stroke: var(--carbon); stroke-dasharray: 3 3; pointer-events: none }

@media print {
  .panel { --metal: #fff }
}
