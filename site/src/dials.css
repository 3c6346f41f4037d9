header { display: flex; flex-wrap: wrap; align-items: center; justify-content: space-between; gap: 8px; }

label {
  display: grid;
  grid-template-columns: 6.2rem minmax(0, 1fr) 6.4rem;
  align-items: center;
  gap: 8px;
  font-size: 0.88rem;
}

input { width: 100%; accent-color: var(--kind); }

.reading {
  color: var(--muted-foreground);
  font-variant-numeric: tabular-nums;
  text-align: end;
  white-space: nowrap;
}
