.help { width: min(36rem, 100vw - 2rem); max-width: none }
h2 { font-size: 1.25rem; outline: none }
.key { display: grid; grid-template-columns: 2.5rem 1fr; gap: 0.5rem 0.75rem; align-items: center }
