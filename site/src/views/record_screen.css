.record { display: grid; grid-template-columns: minmax(0, 1fr); gap: 1rem }
header { display: flex; flex-wrap: wrap; gap: 0.75rem; align-items: center; justify-content: space-between }
section { margin-top: 1.25rem }

/* This stays in view, so that no part of an earlier debrief can be taken for her own block's. */
#looking-back { position: sticky; top: 0; z-index: 5; margin-bottom: 0.75rem; border: 1px solid var(--own); background: var(--card); font-weight: 600 }
