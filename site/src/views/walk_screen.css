header { display: flex; flex-wrap: wrap; gap: 0.4rem 2rem; align-items: center; justify-content: space-between }
.courier { flex: 0 1 24rem; font-variant-numeric: tabular-nums }
.courier p { display: flex; justify-content: space-between; margin-bottom: 0.2rem }
.track { height: 0.5rem; border-radius: 1rem; background: var(--border); overflow: hidden }
.track div { height: 100%; background: var(--primary); transition: width 0.3s }
.late .track div { background: var(--own) }
