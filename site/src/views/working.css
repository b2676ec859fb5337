.working { display: grid; flex: 0 1 280px; grid-template-columns: 110px 1fr; align-content: start; align-items: center; gap: 2px 14px }
h3, p { grid-column: 1 / -1; margin: 0 }
h3 { font-size: 13px }

dl { display: grid; grid-template-columns: 1fr; gap: 7px; margin: 0; font-size: 13px }
dl div { display: flex; justify-content: space-between; gap: 6px; white-space: nowrap }
dd { margin: 0; font-variant-numeric: tabular-nums }
.total { padding-top: 7px; border-top: 1px solid var(--foreground) }
.total dt, .total dd { font-weight: 700; color: var(--foreground) }

svg { width: 110px; margin-top: 6px; border-radius: 0 0 6px 6px }
text { font-size: 10px; fill: var(--muted-foreground) }
.sea { fill: var(--water) }
.sand { fill: var(--sand) }
.beam { fill: var(--seabed); opacity: 0.14 }
.reference { stroke: var(--faint); stroke-dasharray: 3 3 }
.boat { fill: var(--foreground) }
.step { stroke: var(--key); stroke-width: 3 }
