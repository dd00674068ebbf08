.areas { display: grid; grid-template-columns: 1fr 1fr; gap: 12px; margin: 8px 0 0 }
.areas > div { display: block }
dt, dd { margin: 0; color: var(--muted-foreground); font-size: 12.5px }
b { margin-right: 4px; color: #8fd3ff; font-size: 26px }
.areas > :last-child b { color: var(--oil) }
