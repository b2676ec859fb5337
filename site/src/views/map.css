.sea { border-radius: 8px; overflow: hidden; background: var(--water) }
.sea :global(.zoomable-buttons) { inset: 4px 4px auto auto; flex-direction: column }
svg { display: block; width: 100%; background: var(--water) }
path { fill: none; stroke-linecap: round }
text { font-size: 11px; fill: var(--muted-foreground); dominant-baseline: central }

/* The shades run from sand, through green, to deep blue. */
.shaded { --color: oklch(calc(0.84 - 0.44 * var(--shade)) 0.13 calc(62 + 215 * var(--shade))) }
.dots { stroke: var(--color); stroke-width: calc(5.5px / var(--zoom)); pointer-events: none }
.rejected { stroke: var(--faint); stroke-width: calc(1.6px / var(--zoom)) }

.planned { cursor: pointer }
.planned text { text-anchor: middle }
.course { stroke: var(--faint); stroke-width: 0.6; stroke-dasharray: 3 3 }
.halo { stroke: var(--sea); stroke-opacity: 0; stroke-width: 18 }
.planned:hover .halo { stroke-opacity: 0.12 }
.planned.chosen .halo { stroke-opacity: 0.22 }
.chosen text { font-weight: 700; fill: var(--foreground) }

.ring { fill: currentColor; fill-opacity: 0.16; stroke: currentColor; stroke-width: calc(1.6px / var(--zoom)) }
.ring-agrees { color: var(--agrees) }
.ring-disagrees { color: var(--attention) }
.ring-no_tide { color: var(--faint); stroke-dasharray: 2 2 }
.scale path { stroke: var(--muted-foreground) }

.ramp { display: flex; width: 200px; font-size: 10px; line-height: 1.3 }
.ramp > span { flex: 1; min-width: 0; white-space: nowrap; border-top: 7px solid var(--color) }
.ramp span span { display: inline-block; transform: translateX(-50%) }
.ramp:has(> :nth-child(9)) > :nth-child(even) span { visibility: hidden }

@media not all and (max-width: 480px) {
  .planned:not(.named) text { display: none }
}

@media (max-width: 480px) {
  .planned:not(.named-on-phone) text { display: none }
  text { font-size: 16px }
  .sea :global(.zoomable-frame) { height: auto }
  .sea :global(.zoomable-buttons) { position: static; flex-direction: row; justify-content: end; padding: 4px }
}
