.clipped { --chart-height: 80px }
.tide .clipped :global(svg) { overflow: hidden }

.gaps { fill: var(--attention); opacity: 0.12 }
.water { fill: none; stroke: var(--faint); stroke-width: 1.5 }
.corrected { stroke: var(--sea); stroke-width: 6 }
.tideless { stroke: var(--attention); stroke-width: 6 }
