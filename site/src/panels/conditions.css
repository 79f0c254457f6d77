ul { display: grid; gap: 0.35rem; margin: 0; padding: 0; list-style: none }
li { display: flex; gap: 0.5rem; align-items: center; margin: 0 }
.trouble { --gap: 0.35rem }
