.diagram {
  width: 100%;
  aspect-ratio: 1280 / 470;
  min-height: 290px;
  border-radius: var(--radius);
  overflow: hidden;
}

/* The browser takes a swipe up or down, and leaves sideways drags and pinches to the picture. */
.swipe-scrolls :global(.zoomable-frame) { touch-action: pan-y }
