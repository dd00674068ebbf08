.entry { display: grid; grid-template-columns: 7fr 5fr 7.5fr 24px; align-items: center; gap: 4px; margin-bottom: 4px }
.entry.span { grid-template-columns: 1fr auto 1fr 24px }
.entry .note { margin: 0; padding-inline: 6px }
.entry button { width: 24px; min-width: 0; padding: 0 }
.headings { margin: 0; color: var(--muted-foreground); font-size: 12px; white-space: nowrap }
.add { width: 100%; margin-top: 2px }
