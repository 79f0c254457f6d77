svg { display: block; width: 100% }
.rope { fill: none; stroke: #1a1430; stroke-width: 1.8 }
