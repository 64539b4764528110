.history { display: grid; gap: .75rem; margin: 0; padding: 0; list-style: none }
.history li { display: grid; padding-inline-start: .75rem; border-inline-start: 2px solid var(--border); overflow-wrap: anywhere }
.history li:first-child { border-color: var(--primary) }
.history p { margin: 0 }
