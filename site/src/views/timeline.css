.timeline { --head: 132px; --tail: 18px; flex: 1; min-height: 0; overflow: hidden auto; user-select: none }
.sheet { position: relative; display: flex; flex-direction: column; min-height: 100%; padding-bottom: 8px }

.ruler {
  position: sticky; top: 0; z-index: 3;
  display: grid; grid-template-columns: var(--head) minmax(0, 1fr); padding-right: var(--tail);
  background: #17202c; color: var(--muted-foreground); font-size: 11px; line-height: 24px;
}
.units { padding-left: 16px; white-space: nowrap }
.ticks { position: relative; display: flex }
.ticks span { width: 5%; padding-left: 4px; border-left: 1px solid #ffffff24 }

/* The slider is invisible, and its thumb has no width, so that it lines up with the ticks. */
.ticks input {
  position: absolute; inset: 0; width: 100%; height: 100%; min-height: 0; margin: 0; padding: 0;
  appearance: none; opacity: 0; cursor: ew-resize; touch-action: none;
}
.ticks input::-webkit-slider-thumb { appearance: none; width: 1px; height: 24px; border: 0 }
.ticks input::-moz-range-thumb { width: 1px; border: 0 }
.ticks:has(:focus-visible) { outline: 2px solid var(--ring); outline-offset: -2px }

.unchanged { position: absolute; bottom: 0; height: 3px; background: var(--unchanged) }

.thumb {
  position: absolute; bottom: 0; width: 13px; height: 14px; translate: -50%; pointer-events: none;
  background: #fff; clip-path: polygon(0 0, 100% 0, 100% 50%, 50% 100%, 0 50%);
}
.over-lanes { position: absolute; inset: 0 var(--tail) 0 var(--head); pointer-events: none }
.playhead { position: absolute; inset-block: 0; width: 1.5px; translate: -50%; background: #fff }

.no-tracks { margin: auto; padding: 24px; color: var(--muted-foreground) }

@media (width < 700px) {
  .timeline { --head: 92px; --tail: 12px }
  .units { padding-left: 8px; font-size: 10px }
  .ticks span:not(:nth-child(4n + 1)) { visibility: hidden }
}
