@import "stet/look";

@palette { color: #ffc247 }

/* The page is always dark, to match the evening in its picture. */
html, body { background: #181322 }

.dark {
  --background: #181322;
  --card: #241d32;
  --popover: #241d32;
  --muted: #302742;
  --accent: #3a3050;
  --border: #3d3352;
  --muted-foreground: #b9aec9;
  --gold: #ffc247;
  --cream: #ffe9c4;
  --font-heading: "Iowan Old Style", Palatino, Georgia, serif;
}

h2, p { margin: 0 }

/* Stet's own notices are outside <main>, and have their own colors. */
:where(main) button:not(.primary, .ghost, .link, .plain, [role], table *) {
  background-color: var(--accent);
}

main {
  display: grid;
  grid-template-columns: minmax(0, 1fr);
  gap: 0.4rem;
  max-width: 96rem;
  margin-inline: auto;
  padding: 0.9rem 1.25rem 3rem;
}

.workshop {
  display: grid;
  grid-template: 1fr auto / minmax(0, 1fr) 22rem;
  gap: 0.75rem;
  margin: 0;
  padding: 0.3rem 0 0;
}

[role="tab"] { display: flex; align-items: center; gap: 0.4rem }
.earned { color: var(--gold) }
.token { width: 1rem; height: 1rem; background: currentcolor }
.token-wheel { border-radius: 50% }
.token-egg { width: 0.75rem; border-radius: 50% / 60% 60% 40% 40% }
.token-wedge { clip-path: polygon(0 15%, 100% 85%, 0 85%) }

main > header {
  display: flex;
  align-items: center;
  gap: 0.25rem;

  .tools { margin-left: auto; flex-wrap: nowrap; gap: 0.1rem }
  h1 { margin: 0; font-size: 1.7rem; color: var(--cream) }
  > p {
    margin: 0.4rem 0.75rem 0;
    color: var(--muted-foreground);
    font: italic 1.05rem var(--font-heading);
  }
}

.losses {
  display: flex;
  align-items: center;
  justify-content: space-between;
  gap: 0.75rem;
  padding: 0.4rem 0.75rem;
  border: 1px solid var(--gold);
  border-radius: 0.8rem;
  color: var(--cream);
  background: var(--card);

  button { flex: none }
}

input[type="range"] { width: 100%; min-width: 0; accent-color: var(--gold) }

/* In their usual corner, they'd cover the main button. */
.toasts { --toasts-inset: 0.75rem 0.75rem auto auto }

.theater, aside > section { background: var(--card); border-radius: 0.8rem }
.theater { display: flex; flex-direction: column; overflow: hidden }
aside { grid-area: 1 / 2 / span 2; display: flex; flex-direction: column; gap: 0.75rem }
aside > section { display: flex; flex-direction: column; gap: 0.6rem; padding: 1rem }

@media (width < 56rem) {
  main { padding-inline: 0.6rem }
  .workshop { grid-template: none / minmax(0, 1fr) }

  /* The sliders come straight after the picture, and the dressing straight after the forecast. */
  aside { display: contents }
  .theater { order: -2 }
  main > header h1 { font-size: 1.35rem }
  main > header > p { display: none }
}

/* On a phone, each customer's tab is stacked, so that all six fit. */
@media (width < 50rem) {
  [role="tablist"] { display: grid; grid-auto-columns: 1fr; grid-auto-flow: column; gap: 0 }
  [role="tab"] {
    flex-direction: column;
    gap: 0.1rem;
    height: auto;
    margin: 0;
    padding: 0.3rem 0;
    font-size: 0.75rem;
    line-height: 1.2;
  }
}
