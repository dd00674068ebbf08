.help { width: 820px; max-width: calc(100vw - 24px) }
header { display: flex; align-items: center; justify-content: space-between }
.sides { display: flex; flex-wrap: wrap; gap: 0 32px; margin: 0 }
.sides > :first-child { flex: 3 1 360px }
.sides > :last-child { flex: 1 1 260px }
h3 { margin: 14px 0 6px }
p, ul { margin: 0 0 8px; color: var(--muted-foreground) }
