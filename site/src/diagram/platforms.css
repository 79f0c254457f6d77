.hall { fill: rgb(24 18 48 / 0.35); stroke: #1a1430; stroke-width: 3 }
.sign { fill: #17122b; stroke: var(--station); stroke-width: 1.5 }
.name { fill: var(--station); font-size: 16px; font-weight: 700 }
.note { fill: #b3abd0; font-size: 11.5px }
.figure { fill: white; font-size: 20px; font-weight: 700; text-anchor: end }
.long .figure { fill: #ffb066 }
.dire .sign { fill: #8f1229 }
.dire .note { fill: #ffd9de }
.deck { fill: var(--station) }
.count { fill: #1a1430; font-size: 13px; font-weight: 700; text-anchor: middle }
.pen { fill: #17122b; opacity: 0.92 }
.riders { stroke: var(--station); stroke-width: 4.4; stroke-linecap: round }
.wheelchair { color: white; font-size: 16px }
.wheelchair circle { fill: #1456d8 }
