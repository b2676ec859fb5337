.masthead { display: flex; flex-wrap: wrap; align-items: center; gap: 0 32px; padding: 0 16px; background: var(--navy); color: #fff }
h1 { display: flex; align-items: center; gap: 10px; margin: 0; padding: 14px 0; font: 600 18px Georgia, serif; color: inherit }

.workbench { display: grid; grid-template-columns: 300px minmax(0, 1fr); align-items: start; gap: 12px; max-width: 1900px; margin: auto; padding: 12px }
aside { border: 1px solid var(--border); border-radius: 12px; background: var(--card) }
.screen { display: flex; flex-direction: column; gap: 12px; margin: 0; padding: 0 }

.screens { align-self: stretch; border: 0; box-shadow: none }
.screens :global([role="tab"]) { min-height: 44px; height: auto; color: #b4cbd8 }
.screens :global([role="tab"]:is(:hover, [aria-selected="true"])) { --primary: #f0d79e; color: #fff }
.pill { padding: 0 7px; border-radius: 9px; background: #ffffff26; font-size: 11px }
.urgent { background: #c2187a; color: #fff }

.example { display: flex; flex-wrap: wrap; align-items: center; gap: 6px 16px; padding: 8px 16px; border-radius: 12px; background: var(--sand) }
.example p { flex: 1 1 300px; margin: 0 }
