/* The margins are half of the slider's thumb, so that the curve lines up with it. */
figure { display: flex; flex-direction: column-reverse; margin: 0 8px -12px }
figcaption { text-align: center }
svg { width: 100%; height: 48px; overflow: visible }
path { vector-effect: non-scaling-stroke }

.area { fill: var(--water) }
.curve { fill: none; stroke: var(--sea); stroke-width: 1.5 }
.chosen-offset { stroke: var(--foreground) }

input { position: relative; width: 100%; margin: 0 }
button { width: 100% }
