.sides { display: grid; grid-template-columns: minmax(0, 1fr); gap: 0.75rem 2rem; align-items: start }

/* Beside a long timetable, the rehearsal stays in view. */
@media (width > 48rem) {
  .sides { grid-template-columns: 19rem minmax(0, 1fr) }
  .figures { position: sticky; top: 0.75rem }
}

.rows { margin: 0; padding: 0; list-style: none }
li {
  display: flex;
  flex-wrap: wrap;
  gap: 0.5rem 0.25rem;
  align-items: center;
  margin: 0 -1rem;
  padding: 0.5rem 1rem;
  border-top: 1px solid var(--border);
  /* Without this, the browser goes over every row's cabins for each frame of the diagram. */
  contain: content;
}
li[aria-current=true] { background: color-mix(in srgb, var(--primary) 20%, transparent); box-shadow: inset 3px 0 var(--primary-text) }
li > :global(.row) { --gap: 0.25rem }
li :global(button.small:not(.icon)) { padding-inline: 0.4rem }
.start { display: flex; align-items: center }
.start > time { padding-inline: 0.4rem }
time { font-size: 1rem; font-weight: 700 }
.planned { display: grid; grid-template-columns: minmax(0, 34rem); gap: 0.5rem; flex-basis: 100% }

.time-form { display: flex; flex-flow: row wrap; gap: 0.5rem; margin: 0 }
.time-form button { align-self: end }
.time-form p, li .time-form { flex-basis: 100%; order: 2 }
.time-form input { width: 6rem }

/* Where there's room for twelve cabins beside them, the time and the buttons share their line. */
.plan { container-type: inline-size }
@container (width > 51rem) {
  .start { width: 6rem }
  li > :global(.row) { order: 1 }
  .planned { flex: 1 }
}
