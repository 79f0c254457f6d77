/* The cabins are set as words are, so that the browser evens out their lines. */
.cabins { margin-block: -0.25rem; text-wrap: balance }
.cabins button {
  display: inline-grid;
  gap: 0;
  justify-items: center;
  width: max(2.75rem, 8.33%);
  margin-block: 0.25rem;
  padding: 0 0 0.25rem;
  border-radius: 0;
  vertical-align: top;
}
.cabins button:hover { filter: brightness(1.15) }
.cabins small { color: var(--muted-foreground); font-size: 0.7rem }

/* The cabin that leaves next is underlined. */
.cabins .next { box-shadow: 0 2px var(--foreground) }

svg { display: block; width: 100% }
path { stroke: var(--muted-foreground); stroke-width: 2 }
.body { fill: var(--station) }
.window { fill: #211a3d }
text { fill: var(--station); font-size: 15px; font-weight: 700; text-anchor: middle }
