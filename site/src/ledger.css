.ledger { padding: 1rem; border-radius: 0.8rem; background: var(--card) }
header {
  display: flex;
  align-items: baseline;
  justify-content: space-between;
  margin-bottom: 0.6rem;
}
h2 { font-size: 1.1rem; color: var(--cream) }
#total { color: var(--muted-foreground) }
button { display: inline-flex; align-items: center; gap: 0.5rem; text-decoration: none }
.tag {
  width: 1.6rem;
  border-radius: 50%;
  color: #221a2c;
  font-weight: 700;
  line-height: 1.6rem;
  text-align: center;
}
.iron { padding: 0.1em 0.4em; border-radius: 0.25rem; color: #221a2c; background: #a9bdd1 }

/* The table colors a row's ends by this variable, so its cells follow that too. */
.ledger :global(tr) { --row-background: var(--card) }
.ledger :global(tbody tr:has(.tag):hover) { --row-background: var(--muted) }
.ledger :global(:is(tr, th, td)) { background: var(--row-background) }

@media (width < 56rem) {
  /* The table sets its own least width inline, which is more than a phone has. */
  .ledger :global(table) { min-width: 0 !important; table-layout: auto !important }
  .ledger :global(:is(th, td)) { padding-inline: 0; font-size: 0.72rem }
  .iron { display: block; width: fit-content; margin-left: auto; line-height: 1.1 }
}
