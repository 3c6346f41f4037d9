.page { max-width: clamp(1280px, 164vh, 1800px); margin: auto; padding: 12px clamp(8px, 1.6vw, 24px) 16px; }

header { display: flex; flex-wrap: wrap; align-items: center; gap: 4px 16px; margin-bottom: 12px; }
hgroup { display: flex; flex: 1 1 auto; flex-flow: row wrap; align-items: baseline; gap: 0 16px; margin: 0; }
h1 { margin: 0; font-size: 1.85rem; font-style: italic; }
hgroup p { margin: 0; color: var(--muted-foreground); }

main { display: grid; grid-template-columns: minmax(0, 1fr); gap: 12px; }
.screen { position: relative; }
.chart { display: flex; flex-direction: column; max-height: 440px; }
.desk { display: flex; flex-wrap: wrap; gap: 12px; min-height: 200px; }
.close-up { display: flex; flex: 2 1 430px; min-height: 200px; }
.dials { display: grid; flex: 1 1 340px; align-content: space-between; gap: 8px; padding: 12px 16px 16px; }

@media (width >= 900px) {
  main { grid-template-columns: minmax(0, 1fr) 366px; }

  /* The chart takes its height from what's beside it, and scrolls. */
  .chart { grid-area: 1 / 2 / 3; max-height: none; contain: size; }
}

.hint {
  display: flex;
  align-items: center;
  gap: 8px;
  margin: 0;
  padding: 10px 14px;
  background: #fbf0dc;
  color: #5b4632;
  font-size: 0.9rem;
}

.hint b { color: #1f5897; }

/* Where there's room, the hint is written on the sky. */
@media (width >= 1220px) {
  .hint { position: absolute; background: none; pointer-events: none; }
}

/* A finger on the field draws, so a phone on its side needs margins to scroll by. */
@media (width < 900px) and (orientation: landscape) {
  .page { max-width: 180svh; }
}
