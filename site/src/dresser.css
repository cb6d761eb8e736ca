.dresser { padding: 0.65rem 0.75rem; border-radius: 0.8rem; background: var(--card) }
fieldset {
  display: flex;
  flex-flow: row wrap;
  align-items: center;
  gap: 0.5rem 0.75rem;
  min-width: 0;
  margin: 0;
  padding: 0;
  border: 0;
}
#stock { margin-right: auto; font-size: 0.88rem; font-variant-numeric: tabular-nums }
.segmented [aria-pressed="true"] { color: var(--gold); box-shadow: inset 0 0 0 1px var(--gold) }
.swatch { width: 1rem; height: 1rem; border-radius: 0.2rem }

.steps { display: grid; flex-basis: 100%; grid-template-columns: repeat(24, 1fr); gap: 2px }
.steps button {
  height: 2.2rem;
  border-radius: 0.25rem;
  font-size: 0.85rem;
  font-weight: 700;
  text-align: center;
}
.steps button:focus-visible { position: relative; outline-color: white }
.steps button:disabled { opacity: 0.7 }

/* Straw has stalks and iron has rivets, so they can be told apart without their colors. */
.dresser .cover-bare { background: #574a63 }
.dresser .cover-straw {
  color: #221a2c;
  background:
    repeating-linear-gradient(110deg, #8a5f1c 0 2px, #0000 2px 5px) top / 100% 25% no-repeat,
    #e8c062;
}
.dresser .cover-iron {
  color: #221a2c;
  background:
    radial-gradient(circle, #221a2c 1.5px, #0000 2px) left top / 50% 25% repeat-x,
    radial-gradient(circle, #221a2c 1.5px, #0000 2px) left bottom / 50% 25% repeat-x,
    #a9bdd1;
}

@media (width < 68rem) {
  .steps { grid-template-columns: repeat(12, 1fr) }
}

/* Each row is one turn of the tower, and each step is big enough for a finger. */
@media (width < 34rem) {
  .steps { grid-template-columns: repeat(8, 1fr); gap: 3px }
  .steps button { height: 2.5rem }
}
