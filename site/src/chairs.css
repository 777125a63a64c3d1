.tables { display: grid; grid-template-columns: repeat(auto-fill, var(--table-size, 6.5rem)); gap: .75rem 1rem; margin: 0; padding: 0; list-style: none }
.tables li { display: grid; gap: .25rem; justify-items: center; font-size: .875rem; font-weight: 500 }
.tables li.past { opacity: .5 }
@media (max-width: 40rem) { .tables { grid-template-columns: repeat(4, 1fr); gap: .5rem } }

.round-table { width: 100%; height: auto }
.top { fill: var(--muted) }
text { text-anchor: middle }
.word { fill: var(--muted-foreground); font-size: 12px; font-weight: 400 }
.count { fill: var(--foreground); font-size: 20px; font-weight: 600 }

.chair { stroke-width: 1.5 }
.chair.member { fill: var(--member) }
.chair.guest { fill: var(--guest); stroke: var(--guest-text) }
.chair.offered { fill: var(--guest-wash); stroke: var(--guest-text); stroke-dasharray: 2.5 2 }
.chair.spare { fill: none; stroke: var(--muted-foreground) }

.legend { display: flex; flex-wrap: wrap; gap: .25rem 1rem; margin: 0; padding: 0; list-style: none; color: var(--muted-foreground); font-size: .875rem }
.legend li { display: flex; align-items: center; gap: .375rem }
.legend svg { width: 1rem; height: 1rem }
