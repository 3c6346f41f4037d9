.layers { display: flex; flex-wrap: wrap; gap: 8px 22px; padding: 8px 16px; border-top: 1px solid var(--border); }
label { font-size: 0.88rem; }
