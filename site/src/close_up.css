figure {
  position: relative;
  flex: 0 0 min(200px, 38%);
  margin: 0;
  background: linear-gradient(#fbf0dc, #fad9ae);
}

svg { position: absolute; width: 100%; height: calc(100% - 20px); stroke-linejoin: round; }
rect { fill: #2c4638; }

figcaption {
  position: absolute;
  inset: auto 0 0;
  margin: 0;
  background: #2c4638;
  color: #fff3d6;
  font-size: 0.8rem;
  font-variant-numeric: tabular-nums;
  line-height: 26px;
  text-align: center;
}

.lesson { padding: 12px 16px; }
p { margin: 8px 0 0; font-size: 0.9rem; line-height: 1.45; }
