.track {
  flex: 1 0 31px; max-height: 120px;
  display: grid; grid-template-columns: var(--head) minmax(0, 1fr); padding-right: var(--tail);
  border-bottom: 1px solid #ffffff14;
}
.track.selected { background: color-mix(in srgb, var(--well) 9%, transparent); box-shadow: inset 3px 0 var(--well) }

.head { display: flex; align-items: center; justify-content: space-between; height: auto; min-height: 0; padding: 0 18px 0 16px }
.head b { color: var(--well) }
.head .rate { color: var(--muted-foreground); font-size: 12.5px }
.head em.rate { color: var(--shut); font-style: normal }

.lane {
  position: relative; margin-top: 7px;
  background: linear-gradient(to right, #ffffff0d 1px, transparent 1px) 0 0 / 5% 100%;
}
.lane button { position: absolute; min-height: 0; min-width: 0; padding: 0 }

/* An SVG counts downward, and a rate upward. */
.graph { position: absolute; width: 100%; height: 100%; scale: 1 -1; overflow: visible; pointer-events: none }
.flow-area { fill: var(--well); fill-opacity: 0.24 }
.band { fill: color-mix(in srgb, var(--well) 78%, #0a0f16) }
.curve { fill: none; stroke: var(--well); stroke-width: 1.5; vector-effect: non-scaling-stroke }

.backdrop { position: absolute; inset: -7px 0 0; touch-action: pan-y }

.closing { position: absolute; inset: -4px 0 0; border-left: 2px solid #c9d2df; background: #8793a633; pointer-events: none }
.closing span {
  position: absolute; z-index: 1; top: 50%; left: 10px; translate: 0 -50%; display: flex; align-items: center; gap: 4px;
  padding: 0 6px; border-radius: 4px; background: #0a0f16d9; color: #c9d2df; font-size: 11px; white-space: nowrap;
}
.closing.late span { left: auto; right: calc(100% + 12px) }

.drop { bottom: 1px; width: 17px; height: 17px; translate: -50% }
.drop :global(svg) { display: block; width: 100%; height: 100%; fill: var(--well); stroke: #0a0f16 }

@media (width < 1100px) { .track { flex-basis: 40px } }
@media (width < 700px) { .head { padding: 0 14px 0 8px } }
