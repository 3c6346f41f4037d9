header { display: flex; flex-wrap: wrap; align-items: center; justify-content: space-between; gap: 8px; }

.all-automatic { justify-self: end; }

label {
  display: grid;
  grid-template-columns: 7rem minmax(0, 1fr) 6.4rem;
  align-items: center;
  gap: 8px;
  font-size: 0.88rem;
}

label > * { grid-column: auto; }

/* The look clips a slider to its box, so that needs room for the thumb's ring at each end. */
input { width: 100%; height: 24px; padding-inline: 4px; border-radius: 0; }

.reading {
  color: var(--muted-foreground);
  font-variant-numeric: tabular-nums;
  text-align: end;
  white-space: nowrap;
}

.name::before {
  content: "";
  display: inline-block;
  width: 8px;
  height: 8px;
  margin-inline-end: 6px;
  border-radius: 50%;
  background: var(--kind);
}
