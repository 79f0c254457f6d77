.diagram { border-radius: var(--radius); overflow: hidden }
svg { display: block; width: 100%; background: #5a5aa0 }
.rope { fill: none; stroke: #1a1430; stroke-width: 1.8 }
