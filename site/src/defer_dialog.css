.week-choices { display: grid; gap: 0; max-height: 17rem; overflow-y: auto; padding: 0; border: 1px solid var(--border); border-radius: var(--radius) }
.week-choices label { display: grid; grid-template-columns: auto 1fr auto; align-items: center; gap: .6rem; width: auto; padding: .5rem .75rem; white-space: nowrap }
.week-choices label:has(:checked) { background: var(--selected) }
