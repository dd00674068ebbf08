.chart {
  display: grid; grid-template: 88px auto / auto minmax(0, 1fr); gap: 3px 6px; margin: 12px 10px 0 0;
  color: var(--muted-foreground); font-size: 11px;
}

/* A label takes no room along its axis, so that it's centered on its line. */
.volumes { display: flex; flex-direction: column; justify-content: space-between; line-height: 0; text-align: end }
.years { grid-column: 2; display: flex; justify-content: space-between }
.years span { display: flex; justify-content: center; width: 0 }

.plot {
  position: relative; display: flex; box-shadow: 0 1px #ffffff47;
  background: linear-gradient(#ffffff24 1px, transparent 1px) 0 0 / 100% 50%;
}
.year { flex: 1; display: flex; flex-direction: column-reverse; padding: 0 1px }
.year i { flex: none; background: var(--tone) }
.now { position: absolute; inset-block: -4px; width: 1.5px; translate: -50%; background: #fff; pointer-events: none }

.legend { display: flex; justify-content: center; gap: 14px; margin: 4px 0 0; font-size: 12px }
.legend span::before { content: ""; display: inline-block; width: 9px; height: 9px; margin-right: 5px; border-radius: 2px; background: var(--tone) }

.oil { --tone: var(--oil) }
.water { --tone: #4aa3dc }
.outside { --tone: #7d8696 }
