@import "stet/look";

@palette { color: #0f6b8a }

/* The colors are a nautical chart's: sand, shades of blue, and magenta for what needs attention. */
:root {
  --font-size: 14px;
  --radius: 8px;
  --paper: light-dark(#f3f1ea, #0d151b);
  --navy: light-dark(#0c2c40, #081016);
  --water: light-dark(#e4f1f6, #11242f);
  --sea: light-dark(#1479a0, #63bfe3);
  --sand: light-dark(#ecd9ae, #4d4229);
  --seabed: light-dark(#7a5a1e, #e3c584);
  --agrees: light-dark(#13795b, #52d1a4);
  --attention: light-dark(#c2187a, #ff79c0);
  --tideless: light-dark(#dd7014, #f59e4b);
  --by-hand: light-dark(#2b3fd1, #9aa8ff);
  --picked: light-dark(#ffc933, #a37b00);
  --faint: light-dark(#76858e, #80919b);
}

html, body { background: var(--paper) }
h2 { font-size: 1rem; margin: 0 }

.panel {
  display: flex;
  flex-direction: column;
  gap: 10px;
  min-width: 0;
  padding: 14px 16px;
  border: 1px solid var(--border);
  border-radius: 12px;
  background: var(--card);
}

.panel > header { display: flex; flex-wrap: wrap; align-items: center; justify-content: space-between; gap: 4px 16px }
.panel p { margin: 0 }
.hint { margin: 0; font-size: 12px; color: var(--muted-foreground) }

/* Each entry in a legend has a swatch of its `--key` color. */
.legend { display: flex; flex-wrap: wrap; align-items: center; gap: 2px 14px; font-size: 12px; color: var(--muted-foreground) }
.key::before { content: ""; display: inline-block; width: 9px; height: 9px; margin-right: 5px; border-radius: 50%; background: var(--key) }
.key.stroke::before { width: 14px; height: 2px; border-radius: 0; vertical-align: middle }
.key.square::before { border-radius: 0 }
.key.hollow::before { border: 3px solid var(--key); background: none }
.tone-by-hand { --key: var(--by-hand) }
.tone-seabed { --key: var(--seabed) }
.tone-sea { --key: var(--sea) }
.tone-faint { --key: var(--faint) }
.tone-tideless { --key: var(--tideless) }
.tone-agrees { --key: var(--agrees) }
.tone-attention { --key: var(--attention) }
