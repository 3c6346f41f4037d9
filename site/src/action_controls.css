.action-controls { display: flex; flex-wrap: wrap; align-items: center; gap: 6px 4px; margin-top: 8px; }
.notches { display: flex; gap: 4px; }
label { display: flex; align-items: center; gap: 6px; font-size: 0.88rem; }
button { padding-inline: 8px; }

input {
  width: 3.2em;
  min-height: 0;
  padding: 3px 4px;
  font-variant-numeric: tabular-nums;
  text-align: center;
}
