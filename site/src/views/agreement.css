/* Its height is fixed, so that the sliders below stay put when its words change. */
.score { min-height: 84px }
.figure { margin: 0; color: var(--muted-foreground) }
.figure strong { font-size: 32px; line-height: 1.25; font-variant-numeric: tabular-nums; color: var(--attention) }
.figure.agrees strong { color: var(--agrees) }

.differences { --chart-height: 80px }
.band { fill: var(--agrees); opacity: 0.13 }
.standing-agrees { stroke: var(--agrees) }
.standing-disagrees { stroke: var(--attention) }
.tips { stroke-width: 7 }
