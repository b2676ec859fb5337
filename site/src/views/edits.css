form { display: flex; flex-flow: row wrap; align-items: end; gap: 8px 12px; max-width: none; margin: 0 }
label { flex: 1 1 130px; margin: 0 }
label:first-child { flex-basis: 210px }
form button { align-self: end }
.note { flex: 3 1 200px }

.edits { margin: 0 }
.edits div { flex: 1; min-width: 0; overflow-wrap: anywhere }
.covered { font-weight: 600 }
.missing { color: var(--attention) }
