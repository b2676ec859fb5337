.clipped { --chart-height: 80px }
.tide .clipped :global(svg) { overflow: hidden }

.gaps { fill: var(--tideless); opacity: 0.18 }
.water { fill: none; stroke: var(--faint); stroke-width: 1.5 }
.corrected { stroke: var(--sea); stroke-width: 6 }
.tideless { stroke: var(--tideless); stroke-width: 6 }
.tide .struck { stroke: var(--by-hand); stroke-width: 7; stroke-linecap: square }
.picked { stroke: var(--picked); stroke-width: 16 }
