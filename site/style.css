@import "stet/look";

@palette { color: #2b9fe0; gray: cool }

:root {
  --font-size: 14px;
  --spacing: 3.5px;
  --radius: 7px;
  --panel: #111822;
  --oil: #f0b254;
  --unchanged: #86d993;
  --shut: #ff8a80;
  font-variant-numeric: tabular-nums;
}

/* Whatever belongs to a well takes its color. Producers are all the color of oil. */
[data-well] { --well: var(--oil) }
[data-well="I1"] { --well: #4cc3ff }
[data-well="I2"] { --well: #ff7ac6 }
[data-well="I3"] { --well: #4fe3b0 }
[data-well="I4"] { --well: #b195ff }
[data-well="I5"] { --well: #c3ec5a }
[data-well="I6"] { --well: #ff6f61 }
[data-well="I7"] { --well: #e8f1ff }
[data-well="I8"] { --well: #6484ff }

.well-chip {
  display: inline-block; min-width: 2.2em; margin: 1px; padding: 0 5px; border-radius: 4px;
  background: color-mix(in srgb, var(--well) 18%, transparent); color: var(--well);
  font-weight: 650; text-align: center;
}
.patch-number {
  display: inline-grid; place-items: center; width: 20px; height: 20px; border-radius: 4px;
  background: var(--oil); color: #1c1304; font-size: 12px; font-weight: 700; box-shadow: 0 0 0 2px #1c1304;
}
aside h2 { margin: 14px 0 6px; font-size: 13px; font-weight: 650 }
.note { margin: 6px 0; color: var(--muted-foreground); font-size: 12px }

/* A toast may quote a name from a file, which can be of any length. */
.toast { overflow-wrap: anywhere }

.app { display: flex; flex-direction: column; height: 100dvh; min-height: 600px; background: #0a0f16 }

main {
  flex: 1;
  min-height: 0;
  display: grid;
  grid-template: minmax(0, 1fr) auto / 264px minmax(0, 1fr) 350px;
}

.plan-pane { display: flex; flex-direction: column; gap: 8px; min-width: 0; padding: 10px 14px }

.dock {
  position: relative; grid-column: 1 / -1; display: flex; flex-direction: column; max-height: 65dvh;
  border-top: 1px solid var(--border); background: var(--panel);
}
.dock-edge { position: absolute; inset: -4px 0 auto; height: 8px; z-index: 4; cursor: row-resize }
.dock-edge::after { content: ""; display: block; width: 44px; height: 4px; margin: 1.5px auto; border-radius: 2px; background: #566273 }
.dock-edge:is(:hover, .dragging)::after { background: var(--primary) }

/* On a narrow screen the page scrolls, with the timeline just under the plan. */
@media (width < 1100px) {
  .app { height: auto; min-height: 100dvh }
  main { grid-template: auto auto 1fr / repeat(2, minmax(0, 1fr)) }
  .plan-pane { order: -2; grid-column: 1 / -1 }
  .dock { order: -1; height: auto !important; max-height: none; border-bottom: 1px solid var(--border) }
  .dock-edge { display: none }
}

@media (width < 700px) {
  main { grid-template: none / minmax(0, 1fr) }
}
