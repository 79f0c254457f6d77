.diagram {
  width: 100%;
  aspect-ratio: 1280 / 470;
  min-height: 290px;
  border-radius: var(--radius);
  overflow: hidden;
}

svg { display: block; width: 100% }
.rope { fill: none; stroke: #1a1430; stroke-width: 1.8 }
