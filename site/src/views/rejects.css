.shares { display: flex; height: 14px; overflow: hidden; border-radius: 4px; background: var(--secondary) }
.shares span { background: var(--key) }

dl { display: flex; flex-wrap: wrap; gap: 8px 36px; margin: 0 }
dl div { display: block }
dt { font-size: 12px }
dd { margin: 0; font-size: 20px; font-weight: 600; font-variant-numeric: tabular-nums }

.cause-unreadable { --key: var(--foreground) }
.cause-no_bottom { --key: #2fa37c }
.cause-by_hand { --key: var(--by-hand) }
.cause-spike { --key: var(--attention) }
.cause-tide_gap { --key: var(--tideless) }
.cause-outside_tide { --key: #8a63d2 }
.cause-off_line { --key: var(--faint) }
