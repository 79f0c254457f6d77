@import "stet/look";

@palette { color: #8f6bff }

:root { --radius: 10px; font-variant-numeric: tabular-nums }

/* A station has one color, in the diagram, the pattern and the chart alike. */
.for-wayra { --station: #f6eedf }
.for-mirador { --station: #ffc53d }
.for-qhatu { --station: #35dcc8 }
.for-gradas { --station: #ff85b8 }
.for-centro { --station: #bcc3ff }

.console { display: grid; grid-template-columns: minmax(0, 1fr); gap: 0.75rem; max-width: 88rem; margin-inline: auto; padding: 0.75rem 1rem 2rem }
.console > header { display: flex; flex-wrap: wrap; gap: 0.75rem; align-items: center; justify-content: space-between }
.title { display: flex; gap: 0.75rem; align-items: center }
h1 { font-size: 1.25rem }
h2 { font-size: 1rem }

.panels { display: flex; flex-wrap: wrap; gap: 0.75rem }
.panels > .card { --gap: 0.6rem; flex: 1 1 18rem; min-width: 0; padding: 0.75rem 1rem; align-content: start }
.panels > .card:first-child { flex-basis: 35.5rem }
.panels > .card.conditions { flex-basis: 22rem }
.panels header { min-height: 1.75rem; margin: 0; row-gap: 0.25rem }
