.corrections { display: block; columns: 400px; margin: 0; font-size: 13px }
.corrections div { display: grid; grid-template-columns: 96px 1fr; padding: 3px 0; break-inside: avoid }
dd { margin: 0 }
h2, dd { overflow-wrap: anywhere }
.panel :global(td.answer) { font-weight: 700 }
