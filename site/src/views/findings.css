.finding { display: grid; grid-template: auto 1fr auto / minmax(0, 1fr); gap: 0.6rem }
header { display: flex; align-items: center; justify-content: space-between }
h4 { font-size: 1.1rem }
.advice { margin-top: 0.3rem; font-weight: 600 }

.tilt-card, .lean-card { display: grid; grid-column: 1 / -1; grid-template-columns: subgrid; row-gap: 0.6rem }
:is(.tilt-card, .lean-card) header { grid-column: 1 / -1 }

.zone { width: 11rem; padding: 0.2rem 0 }
.bar { position: relative; height: 8px; margin-top: 3px; border-radius: 4px; background: var(--muted) }
.picked { height: 100%; border-radius: 4px; background: var(--own) }
.share { position: absolute; top: -3px; width: 2px; height: 14px; background: var(--foreground) }

@media (width < 1240px) {
  .zone { width: auto; min-width: 4.4rem }
}
