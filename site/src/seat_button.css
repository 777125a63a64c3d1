.seat { display: inline-grid; gap: .125rem; justify-content: start; justify-items: start; padding: .25rem .5rem; border: 1px solid transparent; border-radius: var(--radius); font-size: .875rem; white-space: nowrap }
.seat.tile { padding: .5rem .625rem; border-color: var(--border) }
.seat:enabled:hover { border-color: var(--primary) }
.seat span { display: flex; align-items: center; gap: .375rem }
.seat :global(svg) { width: 1em; height: 1em; flex: none }
.seat.coming span { color: var(--muted-foreground) }
.seat.away { background: var(--muted); border: 1px dashed var(--muted-foreground); font-weight: 500 }
.seat.lent { background: var(--guest-wash); border-color: var(--guest); color: var(--guest-text); font-weight: 500; opacity: 1 }
.seat.no_chair { border: 1px dashed var(--primary); color: var(--primary-text); font-weight: 500 }
