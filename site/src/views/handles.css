button { position: absolute; min-height: 0; min-width: 0; padding: 0; cursor: grab; touch-action: none }
span { pointer-events: none; font-size: 11px; white-space: nowrap }

.keyframe { z-index: 1; width: 20px; height: 20px; translate: -50% 50% }
.keyframe::before { content: ""; position: absolute; inset: 5px; background: var(--well); box-shadow: 0 0 0 1.5px #0a0f16 }
.keyframe.ramp::before { rotate: 45deg }
.keyframe span {
  display: none; position: absolute; top: 1px; left: 100%; padding: 0 5px;
  border-radius: 4px; background: #fff; color: #0a0f16; font-weight: 650; line-height: 18px;
}
.keyframe.late span { left: auto; right: 100% }
.keyframe:is(:hover, :active, :focus-visible) { z-index: 2 }
.keyframe:is(:hover, :active, :focus-visible) span { display: block }
.keyframe:is(:hover, :focus)::before { background: #fff }

.clip {
  display: flex; align-items: center; justify-content: center; container-type: inline-size;
  top: -4px; height: calc(100% + 2px); border-radius: 4px; box-shadow: inset 0 0 0 1px var(--shut);
  background: repeating-linear-gradient(135deg, #4a2226f0 0 5px, #30191df0 5px 10px); color: #ffd9d5;
}
.clip:focus { box-shadow: inset 0 0 0 1.5px #fff }
.clip i { position: absolute; inset-block: 0; width: min(10px, 4px + 25%); cursor: ew-resize }
.grip-start { left: -4px }
.grip-end { right: -4px }
@container (width < 96px) { .clip span { display: none } }
