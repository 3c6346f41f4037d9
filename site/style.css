@import "stet/look";

@palette { color: #b8481c; gray: warm }

/* An action has the same color wherever it's shown. */
[data-kind="walk"] { --kind: #3a9d8b; }
[data-kind="pause"] { --kind: #8493b0; }
[data-kind="crouch"] { --kind: #dd9a16; }
[data-kind="jump"] { --kind: #dc5226; }
[data-kind="squash"] { --kind: #b465b8; }

:root {
  --font-heading: "Iowan Old Style", Palatino, Georgia, serif;
  --background: light-dark(#f7efe2, #191613);
  --card: light-dark(#fffcf6, #24201c);
}

h2 { margin: 0; font-size: 1.2rem; }

.panel { overflow: hidden; border: 1px solid var(--border); border-radius: 12px; background: var(--card); }
