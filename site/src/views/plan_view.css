.stage { container-type: size; display: grid; place-items: center; flex: 1; min-height: 0 }

.ground {
  position: relative;
  width: min(100cqw, 100cqh * 5 / 3);
  aspect-ratio: 5 / 3;
  background: radial-gradient(ellipse at 50% 45%, #3b2a12, #231a0e 85%);
  outline: 1px dashed rgb(240 178 84 / 0.45);
  user-select: none;
}
.water { display: block; width: 100%; height: 100%; pointer-events: none; will-change: transform }

.scale {
  position: absolute; left: 10%; bottom: 8px; width: 20%;
  border: solid #e6d3b3aa; border-width: 0 1px 1px; height: 6px; line-height: 0;
  color: #e6d3b3; font-size: 11px; text-align: center; text-shadow: 0 0 4px #000;
  display: grid; place-content: start center; pointer-events: none;
}

.pin {
  position: absolute; translate: -50% -50%;
  width: clamp(22px, 4cqw, 38px); height: auto; min-height: 0; aspect-ratio: 1;
  padding: 0; border-radius: 50%; cursor: grab; touch-action: none;
}
.pin svg { display: block; width: 100%; height: 100% }
.pin[aria-pressed="true"] { box-shadow: 0 0 0 2px #fff }
.pad { fill: #070b11; fill-opacity: 0.9 }
.core { fill: var(--well); stroke: var(--well); stroke-width: 1.5; stroke-linejoin: round }
.ring { fill: none; stroke: var(--well); stroke-width: 5 }
.idle .core { fill: none }
.idle .ring { opacity: 0.4 }

.name {
  position: absolute; top: calc(100% + 3px); left: 50%; translate: -50%;
  padding: 1px 5px; border-radius: 4px; background: rgb(7 11 17 / 0.85);
  color: #fff; font-size: 11px; font-weight: 650; line-height: 1.3; white-space: nowrap;
}
.name em { color: var(--shut); font-style: normal }

.patch-number { position: absolute; translate: -50% -50%; pointer-events: none }

.ground.placing { cursor: crosshair; outline: 2px solid var(--primary) }
.placing .pin { pointer-events: none }
.hint { position: absolute; inset: 0; display: grid; place-items: center; margin: 0; color: #e6d3b3; pointer-events: none }

@media (width < 1100px) { .stage { flex: none; height: min((100vw - 28px) * 0.6, max(55dvh, 260px)) } }
