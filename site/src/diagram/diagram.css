.diagram {
  width: 100%;
  aspect-ratio: 1280 / 470;
  min-height: 290px;
  border-radius: var(--radius);
  overflow: hidden;
}

/* The browser takes a swipe up or down, and leaves sideways drags and pinches to the picture. */
.swipe-scrolls :global(.zoomable-frame) { touch-action: pan-y }

svg { display: block; width: 100% }
.rope { fill: none; stroke: #1a1430; stroke-width: 1.8 }
