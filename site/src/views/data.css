.sources { display: grid; grid-template-columns: minmax(0, 1fr); gap: 12px }
.source { --code-min-height: 180px; --code-max-height: 180px }
.source header { flex-wrap: nowrap }

@media (min-width: 1150px) {
  .sources { grid-template-columns: repeat(2, minmax(0, 1fr)) }
  .source-soundings { grid-row: span 2; --code-min-height: 480px; --code-max-height: 480px }
}

.findings { margin: 0; padding: 0; list-style: none; font-size: 13px; overflow-wrap: anywhere }
.count { font-weight: 600 }
.problem { color: var(--attention) }
