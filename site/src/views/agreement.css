/* Its height is fixed, so that the sliders below stay put when its words change. */
.score { position: sticky; top: 0; z-index: 2; min-height: 7rem; padding: 12px 16px; border-radius: 12px 12px 0 0; background: var(--card); box-shadow: 0 1px var(--border) }
.figure { margin: 0; color: var(--muted-foreground) }
.figure strong { font-size: 32px; line-height: 1.25; font-variant-numeric: tabular-nums; color: var(--attention) }
.figure.agrees strong { color: var(--agrees) }

.differences { --chart-height: 80px }
.band { fill: var(--agrees); opacity: 0.13 }
.standing-agrees { stroke: var(--agrees) }
.standing-disagrees { stroke: var(--attention) }
.tips { stroke-width: 7 }
