/* It's never taller than the window, so that a whole descent can be watched. */
.stage {
  position: relative;
  flex: 1;
  min-height: min(clamp(20rem, 100dvh - 19rem, 46rem), 100dvh);
  max-height: 100dvh;
}
canvas { position: absolute; inset: 0; width: 100%; height: 100% }
canvas.aiming { cursor: grab; touch-action: pan-y }

.caption, .corner { position: absolute; top: 0.75rem; border-radius: 2rem; background: #181322b0 }
.caption { left: 0.75rem; padding: 0.35rem 0.9rem; font-weight: 600; pointer-events: none }
.corner { right: 0.75rem; border-color: transparent }

@media (width < 56rem) {
  .stage { flex: none; min-height: 0; height: min(74vw, 70dvh) }
  .caption, .corner { top: 0.4rem; font-size: 0.8rem }
}
