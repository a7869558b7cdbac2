/* On a phone the call takes two lines, and only the sorted column has an arrow, so all five fit. */
@media (width < 520px) {
  #logbook { padding-inline: 0.6rem }
  #logbook :global(th:not([aria-sort$="ending"]) svg) { display: none }
  .status { display: inline; white-space: normal }
  .status::before { display: none }
  .status.danger { color: var(--own) }
}
