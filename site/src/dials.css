header { display: flex; flex-wrap: wrap; align-items: center; justify-content: space-between; gap: 8px; }

label {
  display: grid;
  grid-template-columns: 6.2rem minmax(0, 1fr) 6.4rem;
  align-items: center;
  gap: 8px;
  font-size: 0.88rem;
}

label > * { grid-column: auto; }
input { --primary: var(--kind); --primary-text: var(--kind); width: 100%; height: 24px; }

.reading {
  color: var(--muted-foreground);
  font-variant-numeric: tabular-nums;
  text-align: end;
  white-space: nowrap;
}
