.luck-chart { display: flex; flex-wrap: wrap; gap: 1rem 2.5rem; align-items: center }
.facts { flex: 1 1 15rem; display: grid; gap: 1.25rem; font-size: 1rem }
.facts b { display: block; font-size: 1.1rem }

.plot {
  position: relative;
  flex: 5 1 30rem;
  display: flex;
  align-items: end;
  height: 11rem;
  margin: 5.6rem 0 1.75rem;
  border-bottom: 1px solid var(--muted-foreground);
}

.column { flex: 1; background: #6aa9dc; box-shadow: inset -1px 0 var(--card); transform-origin: bottom; animation: grow 0.6s backwards }
.column.ready { background: #f2c23e }
.column:focus-visible { z-index: 1; outline: 2px solid var(--foreground) }
.tick { position: absolute; top: 100%; translate: -50% 0.3rem; color: var(--muted-foreground) }

.landmark { position: absolute; bottom: 0; margin-left: -1px; border-left: 2px solid }
.landmark span { position: absolute; z-index: 1; padding: 0 0.5rem; border: 1px solid; border-radius: 1rem; background: var(--card); font-weight: 600; white-space: nowrap }
.mark { top: -0.5rem; border-left-style: dashed; color: var(--muted-foreground) }
.truth { top: -2.2rem }
.own { top: -3.9rem; border-left-width: 3px; color: var(--own) }

@keyframes grow { from { scale: 1 0 } }
