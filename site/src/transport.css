.transport { display: flex; flex-wrap: wrap; align-items: center; gap: 8px 12px; padding: 8px 12px; }
.buttons { display: flex; align-items: center; gap: 2px; }
.play { width: 42px; height: 42px; border-radius: 50%; }
select { width: auto; }

.counter {
  min-width: 9ch;
  margin: 0 0 0 auto;
  color: var(--muted-foreground);
  font-variant-numeric: tabular-nums;
  text-align: end;
}

.counter b { color: var(--foreground); }

/* The slider lies over the strip of actions, and only its thumb shows. */
.timeline { position: relative; flex: 1; height: 38px; min-width: 0; }
.strip { position: absolute; inset: 5px 2px; display: flex; overflow: hidden; border-radius: 6px; }

.strip div {
  container-type: inline-size;
  display: grid;
  flex-basis: 0;
  place-items: center;
  background: color-mix(in srgb, var(--kind) 38%, var(--card));
  box-shadow: inset -1px 0 var(--card), inset 0 -4px var(--kind);
  font-size: 0.72rem;
  font-weight: 600;
}

.strip .by-hand {
  --stripe: color-mix(in srgb, var(--card) 65%, transparent);
  background-image: repeating-linear-gradient(135deg, transparent 0 4px, var(--stripe) 4px 7px);
  box-shadow: inset -1px 0 var(--card), inset 0 -4px var(--kind), inset 0 3px var(--foreground);
}

@container (width < 44px) {
  .strip span { display: none; }
}

input {
  position: absolute;
  inset: 0;
  width: 100%;
  height: 100%;
  margin: 0;
  appearance: none;
  background: none;
  cursor: ew-resize;

  /* The look clips a slider to its box, but the playhead's ring reaches past that. */
  overflow: visible;
}

input::-webkit-slider-runnable-track { height: 38px; background: none; }
input::-moz-range-track { background: none; }

input::-webkit-slider-thumb {
  width: 4px;
  height: 38px;
  margin: 0;
  appearance: none;
  border: 0;
  border-radius: 2px;
  background: var(--foreground);
}

input::-moz-range-thumb { width: 4px; height: 38px; border: 0; background: var(--foreground); }

@media (width < 640px) {
  .timeline { flex-basis: 100%; order: -1; }
  .transport { column-gap: 6px; padding-inline: 8px; }
}
