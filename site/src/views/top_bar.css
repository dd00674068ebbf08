.top-bar {
  display: flex; flex-wrap: wrap; align-items: center; gap: 2px;
  padding: 6px 16px; border-bottom: 1px solid var(--border); background: var(--panel);
}
h1 { display: flex; align-items: center; gap: 8px; margin: 0 auto 0 0; font-size: 16px }
h1 :global(svg) { color: #4cc3ff }
.example { display: grid; padding-block: 2px }
.example small { color: var(--muted-foreground) }

@media (width < 560px) {
  .top-bar { justify-content: space-between }
  h1 { width: 100%; padding-block: 4px }
}
