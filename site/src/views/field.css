/* The columns are in the ratio of the two pictures' widths, which makes them equally tall. */
#field {
  position: relative;
  display: grid;
  grid-template-columns: minmax(0, 920fr) minmax(0, 600fr);
  gap: 0 1rem;
  outline: none;
}

#field:focus-visible figure:first-child > :global(svg) { outline: 2px solid var(--primary) }

figure {
  display: grid;
  grid-row: span 2;
  grid-template-rows: subgrid;
  gap: 0;
  margin: 0;
  user-select: none;
}

figure > :global(svg) { display: block; width: 100%; border-radius: var(--radius) }
figcaption { display: grid; align-items: end; margin: 0; padding: 0.4rem 0.2rem; font-variant-numeric: tabular-nums }
figcaption div { display: flex; flex-wrap: wrap; grid-area: 1 / 1; gap: 0 0.6rem; align-items: baseline }
figcaption strong { color: var(--foreground); font-size: 1rem }
figcaption span { color: var(--muted-foreground) }
.room { visibility: hidden }
.room ::before { content: attr(data-text) }
.steps { display: none }

/* These lie on the map's empty corner, or on a phone in a row under it. */
.controls { position: absolute; grid-area: 2 / 1 / 3 / 2; right: 0.6rem; bottom: 0.6rem }

@media (width < 760px) {
  .controls { position: static; display: flex; grid-area: 3 / 1; gap: 0.8rem; margin-top: 0.4rem }
  .steps { display: grid; flex: 1; grid-auto-flow: column; gap: 0.4rem }
  #field { grid-template-columns: minmax(0, 1fr) }
}
