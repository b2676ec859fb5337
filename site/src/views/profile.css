.lines { display: flex; flex-wrap: wrap; gap: 2px; max-height: 96px; overflow-y: auto }
.lines button { padding-inline: 7px }
.lines [aria-pressed="true"] { background: var(--primary); color: var(--primary-foreground) }

.beside { display: flex; flex: 1; flex-wrap: wrap; gap: 14px 20px }
.drawing { display: flex; flex: 1 1 380px; flex-direction: column; gap: 8px; min-width: 0 }

.section { cursor: crosshair; --chart-height: 190px; background: var(--water) }
.ground { fill: var(--sand) }
.bed { fill: none; stroke: var(--seabed); stroke-width: 2 }
.raw { fill: none; stroke: var(--faint); stroke-width: 1 }
.spikes { stroke: var(--attention); stroke-width: 7 }
.tideless { stroke: var(--tideless); stroke-width: 6 }
.section .by-hand { stroke: var(--by-hand); stroke-width: 7; stroke-linecap: square }
.kept { stroke: var(--agrees); stroke-width: 10 }
.kept-middle { stroke: var(--card); stroke-width: 4 }
.lead-line { stroke: var(--foreground); stroke-dasharray: 2 4 }
.inspected { stroke: var(--foreground); stroke-width: 8 }
.picked { stroke: var(--picked); stroke-width: 16 }

/* This is as tall as the bar that replaces it, so the chart doesn't move under a drag. */
.how-to-pick { display: flex; align-items: center; min-height: 36px }

.legend label { font: inherit; color: inherit }
.units { margin-left: auto }
