ul { display: grid; gap: 12px; margin: 16px 0; padding: 0; }
li { display: flex; align-items: center; gap: 14px; margin: 0; }
p { margin: 0; font-size: 0.9rem; }
h2 { outline: none; }
h3 { margin: 0 0 6px; font-size: 1rem; }
.removal { margin-bottom: 16px; }
.ranges { margin: 6px 0 16px; color: var(--muted-foreground); }

svg { flex: none; width: 96px; border-radius: 8px; background: #fbe3bf; }
rect { fill: #b9c48a; }
path { fill: none; stroke: #2868b0; stroke-linecap: round; stroke-width: 2; }
