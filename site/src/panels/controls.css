.clock { font-size: 1.75rem; font-weight: 700; line-height: 1 }

/* This fits the longest label, in a touch screen's larger type too. */
.run { flex: 1; min-width: max(9rem, 9.5em) }
