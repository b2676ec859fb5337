.clipped { --chart-height: 80px }
.tide .clipped :global(svg) { overflow: hidden }

.gaps { fill: var(--tideless); opacity: 0.18 }
.water { fill: none; stroke: var(--faint); stroke-width: 1.5 }
.corrected { stroke: var(--sea); stroke-width: 6 }
.tideless { stroke: var(--tideless); stroke-width: 6 }
