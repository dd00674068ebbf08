.inspector { padding: 0 14px 14px; overflow: auto; border-right: 1px solid var(--border); background: var(--panel); outline: none }
.inspector :global(:is(input, select)) { width: 100%; min-width: 0; min-height: 28px; height: 28px; padding-block: 0; padding-left: 7px }
.inspector :global(input) { padding-right: 2px }
.inspector :global(input:invalid) { border-color: var(--shut) }

.title { display: flex; align-items: center; margin: 10px 0 6px }
.title h2 { flex: 1; margin: 0; color: var(--well); font-size: 16px }

.pair { display: grid; grid-template-columns: 1fr 1fr; gap: 8px; margin: 0 }
.pair > div { display: block }
.pair :global(label), dt, dd { gap: 2px; margin: 0; color: var(--muted-foreground); font-size: 12px; font-weight: 400 }
.pair :global(input) { color: var(--foreground); font-size: 14px }
dd b { color: var(--foreground); font-size: 17px }

.tips { margin: 0; padding: 0; list-style: none; color: var(--muted-foreground); font-size: 13px }
.tips li { margin: 4px 0; padding: 0 }
.tips b { color: var(--foreground); font-weight: 500 }
