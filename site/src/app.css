.masthead { display: flex; flex-wrap: wrap; align-items: center; gap: 0 32px; padding: 0 16px; background: var(--navy); color: #fff }
h1 { display: flex; align-items: center; gap: 10px; margin: 0; padding: 14px 0; font: 600 18px Georgia, serif; color: inherit }

.workbench { display: grid; grid-template-columns: 300px minmax(0, 1fr); align-items: start; gap: 12px; max-width: 1900px; margin: auto; padding: 12px }
aside {
  position: sticky;
  top: 12px;
  display: flex;
  flex-direction: column;
  max-height: calc(100dvh - 24px);
  border: 1px solid var(--border);
  border-radius: 12px;
  background: var(--card);
}

.score-bar { display: flex; align-items: center; justify-content: space-between; gap: 8px; padding: 12px 16px }
.controls { overflow-y: auto }
.fold { display: none }
.screen { display: flex; flex-direction: column; gap: 12px; margin: 0; padding: 0 }

.screens { align-self: stretch; border: 0; box-shadow: none }
.screens :global([role="tab"]) { min-height: 44px; height: auto; color: #b4cbd8 }
.screens :global([role="tab"]:is(:hover, [aria-selected="true"])) { --foreground: #f0d79e; color: #fff }
.pill { padding: 0 7px; border-radius: 9px; background: #ffffff26; font-size: 11px }
.urgent { background: #c2187a; color: #fff }

.lost:has(button) { display: flex; align-items: center; justify-content: space-between; gap: 12px }

.example { display: flex; flex-wrap: wrap; align-items: center; gap: 6px 16px; padding: 8px 16px; border-radius: 12px; background: var(--sand) }
.example p { flex: 1 1 300px; margin: 0 }

@media (max-width: 760px) {
  h1 { padding-bottom: 2px }
  .screens { flex: 1 1 100%; justify-content: space-between; max-width: 480px; gap: 6px; font-size: 13px }

  /* The tabs keep to one row. If that's too tight, each count drops under its title. */
  .screens :global([role="tab"]) { flex: 0 1 auto; flex-wrap: wrap; place-content: start center; gap: 0 3px; min-width: min-content; padding-block: 13px 4px; font-size: inherit }
  .pill { padding: 0 5px }
  .workbench { grid-template-columns: minmax(0, 1fr); padding-bottom: 130px }
  .workbench:has(.unfolded) { padding-bottom: 57dvh }
  aside { position: fixed; inset: auto 0 0; z-index: 5; max-height: 55dvh; border-radius: 16px 16px 0 0; box-shadow: 0 -4px 18px #0003 }
  aside:not(.unfolded) .controls { display: none }
  .fold { display: inline-flex }
}
