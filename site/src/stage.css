.stage {
  display: block;
  width: 100%;
  stroke-linecap: round;
  stroke-linejoin: round;
}

.grass-tips { stroke: #3d5a41; stroke-width: 1.2; stroke-dasharray: 7 7; opacity: 0.7; }
.ink { fill: none; stroke: #3273b8; stroke-width: 2.2; opacity: 0.75; }
.dots { fill: none; stroke: var(--kind); stroke-width: 6; }
