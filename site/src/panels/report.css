.report { width: min(44rem, 100vw - 2rem); max-width: none }
h2 { font-size: 1.6rem; outline: none }
strong { color: var(--station) }
footer { justify-content: end }
