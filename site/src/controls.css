.controls { flex: 1; justify-content: space-between }
fieldset { display: grid; gap: 0.5rem; margin: 0; padding: 0; border: 0 }
.slider { display: flex; align-items: center; gap: 0.5rem }
.slider span { flex: 0 0 2.9rem }
.slider .reading { flex-basis: 4.3rem; text-align: end; font-variant-numeric: tabular-nums }
.advice, #left-off { font-size: 0.88rem }
#forecast { min-height: 2lh; font-size: 0.88rem; color: var(--muted-foreground) }
.primary { min-height: 2.8rem; font-size: 1.1rem; font-weight: 700 }
#wanted { display: none; align-items: center; gap: 0.5rem; font-weight: 700; color: var(--cream) }

/* Here the order's card is out of sight, so the gist of it goes by the sliders. */
@media (width < 56rem) {
  .controls { order: -1 }
  #wanted { display: flex }
}
