.share-bar { display: flex; gap: 1px; min-width: 150px; border-radius: 3px; overflow: hidden }
.share-bar i { height: 7px; background: var(--well) }
.share { margin-right: 4px; color: var(--well); font-size: 12px; white-space: nowrap }
