.report { display: flex; flex-direction: column; min-height: 0; border-left: 1px solid var(--border); background: var(--panel) }
.report :global([role="tablist"]) { flex: none; margin: 0; padding: 4px 14px 0 }
.report :global([role="tabpanel"]) { margin: 0; padding: 8px 14px 14px; overflow: auto }

.report :global(table) { font-size: 13px }
.report :global(:is(th, td)) { height: auto; padding: 5px 6px; background: var(--panel) }
.report :global(:is(th, td):first-child) { width: 1%; text-align: start }
.report :global(td.wrap) { min-width: 0 }

.report :global(.events) { margin: 0; padding: 0; list-style: none; font-size: 13px }
.report :global(.events li) { margin: 0; padding: 3px 10px; border-left: 2px solid var(--primary) }
.report :global(.events li.ahead) { border-color: var(--border); color: var(--muted-foreground) }
.report :global(.events button) { width: 5em; justify-content: start; text-align: start }
