.streak { fill: none; stroke: white; stroke-width: 1.6; stroke-linecap: round; opacity: 0.45 }

.connecting path { stroke: var(--station); stroke-width: 1.5; stroke-linejoin: round }
.car { fill: #14554f }
.line-name { fill: var(--station); font-size: 13px; font-weight: 700; stroke: #17122b; stroke-width: 5; stroke-linejoin: round; paint-order: stroke }
.crowd rect { fill: var(--station); stroke: #17122b; stroke-width: 2 }
.crowd text { fill: #17122b; font-size: 13px; font-weight: 700; text-anchor: middle }

.pause { color: white; font-size: 22px }
.pause rect { fill: #1456d8; stroke: white; stroke-width: 1.5 }
.pause text { fill: white; font-size: 15px; font-weight: 700 }
.boarding { fill: rgb(20 86 216 / 0.2); stroke: #1456d8; stroke-width: 4 }
