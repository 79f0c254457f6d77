svg { display: block; width: 100%; overflow: visible }
text { fill: var(--muted-foreground); font-size: 12px; text-anchor: middle }
.minutes { text-anchor: end }
.rule { stroke: var(--border) }
.wind rect { fill: #7fa8ff; opacity: 0.13 }
.transfer text, .transfer path { fill: var(--station) }
path.mark { fill: var(--primary-text); stroke: var(--primary-text); stroke-opacity: 0.45 }

polyline { fill: none; stroke: var(--station); stroke-width: 2; stroke-linejoin: round }
.unreserved { --station: var(--muted-foreground); stroke-dasharray: 3 4 }

.legend { display: flex; flex-wrap: wrap; gap: 0.25rem 1rem; margin: 0; padding: 0; font-size: 0.8rem }
.legend li { display: flex; gap: 0.4rem; align-items: center; margin: 0 }
.legend li::before { content: ""; width: 1rem; border-top: 3px solid var(--station) }
.legend .unreserved::before { border-top-style: dotted }
.legend .mark::before { width: 2px; height: 1em; border: 0; background: var(--primary-text) }

/* Its room is kept, so that the timetable's switch doesn't move when it's pressed. */
.legend .unused { visibility: hidden }

/* On a phone the chart is less than half size, so it has fewer labels, in larger type. */
@media (width < 36rem) {
  svg { padding-inline: 1rem 0.25rem }
  text { font-size: 22px }
  .time { translate: 0 14px }
  polyline { stroke-width: 3.5 }
  path.mark { stroke-width: 3 }
  .wind text, tspan { display: none }
}
