@import "stet/look";

@palette { color: #b8481c; gray: warm }

/* An action has the same color wherever it's shown. */
[data-kind="walk"] { --kind: #3a9d8b; }
[data-kind="pause"] { --kind: #8493b0; }
[data-kind="crouch"] { --kind: #dd9a16; }
[data-kind="jump"] { --kind: #dc5226; }
[data-kind="squash"] { --kind: #b465b8; }
