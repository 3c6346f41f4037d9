.page { max-width: 1640px; margin: auto; padding: 12px clamp(8px, 1.6vw, 24px) 16px; }

header { display: flex; flex-wrap: wrap; align-items: center; gap: 4px 16px; margin-bottom: 12px; }
hgroup { display: flex; flex: 1 1 auto; flex-flow: row wrap; align-items: baseline; gap: 0 16px; margin: 0; }
h1 { margin: 0; font-size: 1.85rem; font-style: italic; }
hgroup p { margin: 0; color: var(--muted-foreground); }
