.axis { color: var(--muted-foreground); font-size: 0.8rem; font-weight: 500; text-align: center }
.axis.side { writing-mode: vertical-rl; rotate: 180deg; place-self: center }

.matrix { display: grid; grid-template: auto 1fr 1fr / auto 1fr 1fr; gap: 0.4rem; height: 100% }
.quadrant {
  display: grid; grid-template-columns: 1fr auto; align-content: start; padding: 1rem 0.85rem;
  border-radius: var(--radius); background: var(--tint); color: var(--ink); text-decoration: none;
}
.quadrant:hover { box-shadow: inset 0 0 0 1px var(--mark) }
.quadrant strong { font: 600 2.25rem/1.1 var(--font-heading) }
.quadrant b { grid-column: 1 / -1; font-weight: 600 }
.quadrant small { grid-column: 1 / -1; color: inherit; font-size: 0.78rem }
.quadrant :global(svg) { width: 1.25rem; height: 1.25rem }

.mark {
  display: inline-grid; place-items: center; width: 1.35rem; height: 1.35rem;
  border-radius: 4px; background: var(--mark); color: var(--card); print-color-adjust: exact;
}
.mark:hover { background: var(--ink) }
.mark :global(svg) { width: 0.9rem; height: 0.9rem; stroke-width: 2.5 }

.sound-line { color: var(--primary-text) }
.success-line { color: light-dark(#9a6b1c, #d9b26a) }
.legend { display: flex; flex-wrap: wrap; gap: 0.25rem 1.5rem; font-size: 0.85rem; font-weight: 500 }
.legend span::before { content: ""; display: inline-block; width: 1.5rem; margin-inline-end: 0.5rem; border-top: 2px solid; vertical-align: middle }
.legend .success-line::before { border-top-style: dashed }

/* A reversed row starts scrolled to its end, where the latest quarters are. */
.timeline-scroller { display: flex; flex-direction: row-reverse; overflow-x: auto; padding-top: 0.6rem }
.timeline { display: grid; flex: 1; grid-template-columns: 2.6rem minmax(0, 1fr) }
.timeline > :nth-child(odd) { position: sticky; left: 0; z-index: 1; place-self: stretch; background: var(--card) }
.quarters { display: grid; grid-auto-flow: column; grid-auto-columns: minmax(0, 1fr) }
.scale { display: grid; align-content: space-between; margin-top: -0.5rem; padding-bottom: 0.75rem; color: var(--muted-foreground); font-size: 0.75rem; line-height: 1rem }

.lines {
  position: relative; height: 9rem; margin-bottom: 1.25rem; border-block: 1px solid var(--border);
  background: linear-gradient(var(--border) 0 0) center / 100% 1px no-repeat;
}
.lines svg { position: absolute; inset: 0; width: 100%; height: 100%; overflow: visible }
.lines polyline { fill: none; stroke: currentColor; stroke-width: 2px; vector-effect: non-scaling-stroke }
.lines polyline.success-line { stroke-dasharray: 5 4 }
.lines div { position: relative }
.lines i { position: absolute; left: 50%; translate: -50% 50%; padding: 3.5px; border-radius: 50%; background: currentColor }
.lines i.success-line { padding: 4px; border: 2px solid; background: var(--card) }

.squares > div { display: flex; flex-wrap: wrap; gap: 3px; place-content: flex-start center; min-height: 3.25rem; padding: 0.4rem 0.2rem }
.squares > div:nth-child(odd) { background: var(--muted) }
.squares.above { border-bottom: 1px solid var(--input) }
.squares.above > div { flex-wrap: wrap-reverse }
.labels { padding-top: 0.35rem; color: var(--muted-foreground); font-size: 0.8rem; text-align: center }
.labels b { display: block; color: var(--foreground); font-weight: 600 }
