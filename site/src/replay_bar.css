.bar { display: flex; align-items: center; gap: 0.75rem; padding: 0.55rem 0.75rem }
button:first-child { min-width: 6rem }
button[aria-pressed="true"] { color: var(--gold); box-shadow: inset 0 0 0 1px var(--gold) }
.timeline { position: relative; flex: 1; min-width: 0 }
input { display: block }

/* The marks are inset by half the slider's thumb, so that they line up with it. */
.marks { position: absolute; inset: auto 8px 0; height: 7px; pointer-events: none }
.marks span { position: absolute; bottom: 0; width: 2px; height: 7px; translate: -50% }
