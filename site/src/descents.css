section {
  display: flex;
  flex-direction: column;
  align-items: start;
  gap: 0.9rem;
  padding: 1rem;
  border-radius: 0.8rem;
  background: var(--card);
}
h2 { font-size: 1.1rem; color: var(--cream) }
ol { display: grid; gap: 0.75rem; margin: 0; padding: 0 }
li { display: grid; margin: 0; padding-left: 0.75rem; border-left: 4px solid }
small { color: var(--muted-foreground) }
.covers { font-size: 0.88rem }
li button { justify-self: start; margin-top: 0.4rem }
