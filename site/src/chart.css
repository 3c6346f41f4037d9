header { padding: 12px 16px 10px; border-bottom: 1px solid var(--border); }
header p { margin: 2px 0 0; color: var(--muted-foreground); font-size: 0.82rem; line-height: 1.35; }

ol { flex: 1; min-height: 0; margin: 0; padding: 0; overflow-y: auto; list-style: none; scrollbar-width: thin; }
li { margin: 0; }

@media (prefers-reduced-motion: no-preference) {
  ol { scroll-behavior: smooth; }
}

.chart-row {
  display: flex;
  align-items: center;
  gap: 0;
  width: 100%;
  padding: 0 8px 0 16px;
  border-radius: 0;
  box-shadow: inset 5px 0 var(--kind), inset 0 -1px var(--border);
  outline-offset: -2px;
}

.chart-row:hover { background: color-mix(in srgb, var(--kind) 7%, var(--card)); }
.chart-row[aria-current="true"] { background: color-mix(in srgb, var(--kind) 13%, var(--card)); }

.title { position: relative; display: grid; flex: none; width: 64px; font-size: 14px; line-height: 1.2; text-align: start; }
.title small { color: var(--muted-foreground); font-size: 12px; font-variant-numeric: tabular-nums; }

.title > :global(.by-hand) { position: absolute; top: 2px; right: -1px; width: 13px; height: 13px; }

svg { flex: 1; width: auto; min-width: 0; height: 100%; }
path { fill: none; stroke: var(--kind); stroke-linecap: round; }
.rail, .ticks:not(.marks) { stroke: var(--muted-foreground); stroke-width: 0.8; opacity: 0.7; }
.ticks.marks { stroke-width: calc(2.4px * var(--scale)); }
.beads { stroke-width: max(2.4px, 4.5px * var(--scale)); }
.rings { stroke-width: calc(7px * var(--scale)); }
.holes { stroke: var(--card); stroke-width: calc(3px * var(--scale)); }
.hang { fill: var(--kind); opacity: 0.13; }
.now { fill: var(--foreground); stroke: var(--card); stroke-width: 1.5; }

text { fill: var(--muted-foreground); font-size: 10.5px; text-anchor: middle; }
.hang-label { font-style: italic; text-anchor: end; }
