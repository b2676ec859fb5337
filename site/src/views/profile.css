.lines { display: flex; flex-wrap: wrap; gap: 2px; max-height: 96px; overflow-y: auto }
.lines button { padding-inline: 7px }
.lines [aria-pressed="true"] { background: var(--primary); color: var(--primary-foreground) }

.section { --chart-height: 220px; background: var(--water) }
.ground { fill: var(--sand) }
.bed { fill: none; stroke: var(--seabed); stroke-width: 2 }
.raw { fill: none; stroke: var(--faint); stroke-width: 1 }
.spikes { stroke: var(--attention); stroke-width: 7 }

.legend label { font: inherit; color: inherit }
.units { margin-left: auto }
