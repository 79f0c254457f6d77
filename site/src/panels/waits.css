.waits { display: grid; grid-template-columns: repeat(4, 1fr); gap: 0.5rem; margin: 0 }
div { display: block; padding-top: 0.25rem; border-top: 3px solid var(--station) }
dt { color: var(--station); font-size: 0.8rem }
dd { margin: 0 }
strong { font-size: 1.1rem }

@media (width > 60rem) {
  .waits { position: absolute; width: 1px; height: 1px; overflow: hidden; clip-path: inset(50%) }
}
