.plan-tools { display: flex; flex-wrap: wrap; align-items: center; gap: 6px }
.note { flex: 1 1 14em; margin: 0; line-height: 1.15; text-align: end }
.note.prompt { color: #fff; font-weight: 650 }
[aria-pressed="true"] { background: var(--primary); color: var(--primary-foreground) }
