.hanger { fill: none; stroke: #1a1430; stroke-width: 2.5; stroke-linecap: round }
.body { fill: var(--station); stroke: #1a1430; stroke-width: 1 }
.window { fill: #211a3d }
circle { fill: var(--station) }
text { fill: #1a1430; font-size: 12px; font-weight: 700; text-anchor: middle }
.going-up { opacity: 0.6 }
.going-up text { display: none }
