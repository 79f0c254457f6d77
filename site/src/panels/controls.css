.clock { font-size: 1.75rem; font-weight: 700; line-height: 1 }
.run { min-width: 9rem }
