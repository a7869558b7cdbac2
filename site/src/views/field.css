/* The columns are in the ratio of the two pictures' widths, which makes them equally tall. */
#field {
  display: grid;
  grid-template-columns: minmax(0, 920fr) minmax(0, 600fr);
  gap: 0 1rem;
  outline: none;
}

#field:focus-visible figure:first-child > :global(svg) { outline: 2px solid var(--primary) }

figure {
  display: grid;
  grid-row: span 2;
  grid-template-rows: subgrid;
  gap: 0;
  margin: 0;
  user-select: none;
}

figure > :global(svg) { display: block; width: 100%; border-radius: var(--radius) }
figcaption { display: flex; flex-wrap: wrap; gap: 0 0.6rem; align-items: baseline; margin: 0; padding: 0.4rem 0.2rem }
figcaption strong { color: var(--foreground); font-size: 1rem }
figcaption span { color: var(--muted-foreground) }
.steps { display: none }

@media (width < 760px) {
  .steps { display: grid; grid-row: 3; grid-auto-flow: column; gap: 0.4rem; margin-top: 0.4rem }
  #field { grid-template-columns: minmax(0, 1fr) }
}
