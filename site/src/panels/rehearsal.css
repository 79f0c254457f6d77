dl { display: grid; grid-template-columns: 1fr; gap: 0.2rem; margin: 0 }
dl > div { display: flex; justify-content: space-between }
dl > :first-child { font-size: 1.15rem; font-weight: 700 }
dt { color: inherit; font: inherit }
dd { margin: 0; font-weight: 700 }
.at-station dt { padding-inline-start: 0.75rem; color: var(--station) }
