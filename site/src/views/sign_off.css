#sign-off { --tone: var(--own); display: grid; gap: 0.6rem; border-left: 5px solid var(--tone) }
#sign-off.good { --tone: var(--primary-text) }
#sign-off.line { display: flex; flex-wrap: wrap; align-items: center; justify-content: space-between; padding-block: 0.6rem }
h3, strong { color: var(--tone) }
strong, .unmet { font-size: 1rem }
.unmet { display: grid; gap: 0.25rem; margin: 0; padding-left: 1.25rem }
.walks { display: flex; flex-wrap: wrap; gap: 0.4rem; margin: 0; padding: 0 }
li { margin: 0 }
.muted { max-width: 52rem }
