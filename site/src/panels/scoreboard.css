.scores { display: grid; grid-template-columns: 1fr; gap: 0.9rem; margin: 0 }
.scores div {
  --bar: var(--input);
  display: flex;
  justify-content: space-between;
  padding-bottom: 0.65rem;
  background: linear-gradient(var(--bar), var(--bar)) no-repeat left bottom;
}
.scores div:first-child { --bar: var(--primary-text); font-size: 1.3rem; font-weight: 700 }
dt { color: inherit; font: inherit }
dd { margin: 0; font-weight: 700 }

.ledger { display: flex; align-items: baseline; margin-top: auto; padding-top: 0.75rem; border-top: 1px solid var(--border) }
.ledger span { display: grid; flex: 1; text-align: center }
.ledger strong { font-size: 1.15rem }
