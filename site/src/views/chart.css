.chart {
  position: relative;
  flex: 1 0 var(--chart-height, 110px);
  margin: 6px 8px 20px 38px;
  font-size: 11px;
  font-variant-numeric: tabular-nums;
  color: var(--muted-foreground);
}

svg { position: absolute; width: 100%; height: 100%; overflow: visible; touch-action: pan-y; user-select: none }
svg :global(path) { vector-effect: non-scaling-stroke; stroke-linecap: round; stroke-linejoin: round }
.stretch { fill: var(--sea); opacity: 0.18 }
.rule { stroke: var(--faint); stroke-opacity: 0.2 }

span { position: absolute; white-space: nowrap }
.up span { right: calc(100% + 6px); transform: translateY(50%) }
.across span { top: calc(100% + 4px); transform: translateX(-50%) }
