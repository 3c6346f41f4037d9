.stage {
  --ink: #2868b0;
  --paper: #fffaf0;
  display: block;
  width: 100%;
  cursor: crosshair;
  stroke-linecap: round;
  stroke-linejoin: round;
  touch-action: none;
  user-select: none;
}

/* A stroke removes the serval and its marks, so none of them may be what the pointer is holding. */
.stage * { pointer-events: none; }

.grass-tips { stroke: #3d5a41; stroke-width: 1.2; stroke-dasharray: 7 7; opacity: 0.6; }
.drawing .grass-tips { stroke-width: 2; opacity: 1; }

.ink { fill: none; stroke: var(--ink); stroke-width: 2; opacity: 0.75; }
.ink-halo { fill: none; stroke: var(--paper); stroke-width: 5.5; opacity: 0.55; }
.drawing .ink { stroke-width: 3; opacity: 1; }
.drawing .ink-halo { stroke-width: 7; opacity: 0.9; }

.hold circle { fill: var(--paper); fill-opacity: 0.6; stroke: var(--ink); stroke-width: 2; }

.hold text {
  fill: var(--ink);
  font-size: 19px;
  font-weight: 700;
  paint-order: stroke;
  stroke: var(--paper);
  stroke-width: 6;
  text-anchor: middle;
}

.dots { fill: none; stroke: var(--kind); stroke-width: 6; }
.dots[data-kind="walk"] { stroke-width: 4; transform: translateY(12px); }
.pins { fill: var(--kind); stroke: var(--paper); }

.untimed { filter: grayscale(1); opacity: 0.7; }

@media (width < 640px) {
  .ink, .drawing .ink { stroke-width: 4.5; }
  .ink-halo, .drawing .ink-halo { stroke-width: 10; }
  .grass-tips, .drawing .grass-tips { stroke-width: 2.5; stroke-dasharray: 12 12; }
  .hold text { font-size: 40px; transform: translateY(-70px); }
}
