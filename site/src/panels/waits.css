.waits { display: grid; grid-template-columns: repeat(4, 1fr); gap: 0.5rem; margin: 0 }

/* A figure that wrapped as it grew would move the call buttons, so a phone gets smaller type. */
div { display: block; padding-top: 0.25rem; border-top: 3px solid var(--station); white-space: nowrap }
dt { color: var(--station); font-size: min(0.8rem, 4vw) }
dd { margin: 0 }
small { font-size: min(0.875em, 3.7vw) }
strong { font-size: min(1.1rem, 4.9vw) }

@media (width > 60rem) {
  .waits { position: absolute; width: 1px; height: 1px; overflow: hidden; clip-path: inset(50%) }
}
