section, details { margin: 0; padding: 12px 16px; border: 0; border-top: 1px solid var(--border); border-radius: 0 }
section, .fields { display: flex; flex-direction: column; gap: 6px }
summary { padding: 0; font-weight: 600 }
.fields { margin: 10px 0 0 }

.field { display: flex; align-items: center; justify-content: space-between; gap: 8px; font-weight: 400 }
section > .field:first-child > span:first-child { font-weight: 600 }
.input { flex: 0 0 104px; width: 104px }
.input input { min-width: 0; text-align: right; font-variant-numeric: tabular-nums }
.unit::after { content: attr(data-unit) }
.name { width: 170px }
input[type="range"] { width: 100%; margin: 0 }
