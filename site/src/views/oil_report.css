.figures { display: grid; grid-template-columns: 1fr 1fr; gap: 12px; margin: 8px 0 0 }
.figures > div { display: block }
dt, dd { margin: 0; color: var(--muted-foreground); font-size: 12.5px }
b { color: var(--foreground); font-size: 26px }
.figures > :first-child b { color: var(--oil) }

:global(.pumped tbody tr:last-child) { font-weight: 650 }
