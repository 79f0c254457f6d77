.calls { --gap: 0.25rem 0.75rem; flex: 0 1 26rem }
.stations { display: grid; flex: 1 1 19rem; grid-template-columns: repeat(3, minmax(0, 1fr)); gap: 0.35rem }

/* A button has room for a second line, so that nothing moves when it's pressed. */
button { flex-direction: column; gap: 0; min-height: 2.75rem; padding: 0 0.25rem; line-height: 1.2 }
strong { color: var(--station) }

/* While there's a call its button has news to give, so it's hollow and not faded. */
.called { border: 1px dashed var(--station); background: none; opacity: 1 }
