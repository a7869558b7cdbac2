.debrief { display: grid; grid-template-columns: minmax(0, 1fr); gap: 1rem }
header { display: flex; flex-wrap: wrap; gap: 0.75rem; align-items: center; justify-content: space-between }
h2 { font-size: clamp(1.6rem, 3vw, 2.2rem) }
section { margin-top: 1.25rem }
