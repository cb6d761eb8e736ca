h2 { font-size: 1.3rem; color: var(--cream) }
q { font: italic 1.02rem/1.3 var(--font-heading); color: var(--muted-foreground) }

.comparison { display: flex; align-items: center; gap: 1rem }
canvas {
  flex: none;
  width: 160px;
  height: 160px;
  border-radius: 0.6rem;
  background: var(--background);
}
dl { display: block; margin: 0 }
dd { margin: 0; font-variant-numeric: tabular-nums }
dt, #least-weight { font-size: 0.8rem; font-weight: 400; color: var(--muted-foreground) }
#likeness { margin-bottom: 0.6rem; font: 700 2.8rem/1 var(--font-heading); color: var(--gold) }
#weight { font-size: 1.2rem; font-weight: 700 }

.gauge {
  position: relative;
  height: 0.5rem;
  margin: 0.2rem 0 1.1rem;
  border-radius: 1rem;
  background: var(--background);
}
.level { height: 100%; border-radius: inherit; background: var(--gold); transition: width 0.25s }
.gauge span {
  position: absolute;
  top: 0;
  translate: -50%;
  padding-top: 0.75rem;
  font-size: 0.72rem;
  color: var(--muted-foreground);
  background: linear-gradient(#fff6e0 0 0) top / 2px 0.7rem no-repeat;
}
.gauge .reached { color: var(--gold) }

.verdict { flex: 1; align-items: center; justify-content: center; text-align: center }
.stars { font-size: 3rem; line-height: 1; color: var(--gold) }

@media (prefers-reduced-motion: no-preference) {
  .stars { animation: land 0.5s cubic-bezier(0.3, 1.6, 0.5, 1) }
}

@keyframes land { from { scale: 0.2; opacity: 0 } }

@media (width < 56rem) {
  .verdict { order: -1 }
}

/* On a low screen, this keeps the main button in view. */
@media (width >= 56rem) and (height < 46rem) {
  hgroup p { display: none }
  canvas { width: 120px; height: 120px }
  #likeness { margin-bottom: 0.2rem; font-size: 2rem }
}
