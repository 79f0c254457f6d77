.clock { font-size: 1.75rem; font-weight: 700; line-height: 1 }
.run { flex: 1; min-width: 9rem }
