.transport { display: flex; align-items: center; gap: 6px; padding: 8px 16px }
.play { min-width: 92px }
.clock { min-width: 5em; margin-left: 8px; font-size: 22px; font-weight: 650 }
.reach { color: var(--unchanged); font-size: 12.5px; line-height: 1.1 }

/* Most edits are worked out before this has faded in. */
progress { width: 110px; animation: appear 0.3s 0.4s backwards }
@keyframes appear { from { opacity: 0 } }

.ledger { flex: none; margin-left: auto; width: min(100%, 520px); color: var(--muted-foreground); font-size: 12.5px }
.ledger p { display: flex; flex-wrap: wrap; justify-content: space-between; gap: 0 4px; margin: 0 0 4px }
.ledger b { color: var(--tone, var(--foreground)) }
.underground { --tone: #8fd3ff }
.produced { --tone: var(--oil) }
.beyond { --tone: #a9b1bf }
.bar { display: flex; height: 5px; border-radius: 3px; overflow: hidden; background: var(--border) }
.bar i { background: var(--tone) }

@media (width < 900px) {
  .transport { flex-wrap: wrap }
  .ledger { width: 100% }
  .clock { min-width: 4em; font-size: 18px }
  /* These two come and go, and mustn't push the tracks down in the middle of a drag. */
  .reach, progress { flex: 1 1 0; min-width: 0 }
}
@media (width < 560px) { .reach { display: none } }
