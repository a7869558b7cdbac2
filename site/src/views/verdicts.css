section { --tone: var(--own); display: grid; gap: 0.5rem; align-content: start }
section.good { --tone: var(--primary-text) }
.big-figure { display: flex; flex-wrap: wrap; gap: 0.4rem 0.6rem; align-items: baseline; color: var(--tone); font-size: 2.8rem; line-height: 1 }
.big-figure small { color: var(--foreground); font-size: 1rem }
dl { display: block; margin: 0 }
dl div { display: flex; justify-content: space-between; gap: 1rem; padding: 0.35rem 0; border-bottom: 1px solid var(--border) }
dt { color: inherit; font-size: inherit }
dd { margin: 0; font-weight: 600; font-variant-numeric: tabular-nums; white-space: nowrap }
