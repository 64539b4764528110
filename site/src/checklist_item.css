.item { --box: 1.375rem; display: grid; grid-template-columns: 1fr auto; gap: .15rem 1rem; padding-block: 1rem }
.item > label { display: flex; align-items: center; gap: .75rem; font-size: 1rem; font-weight: 600; opacity: 1; color: inherit; overflow-wrap: anywhere }
.item > label input { flex: none; width: var(--box); height: var(--box); margin: 0 }
.details { grid-column: 1 / -1; display: grid; gap: .35rem; max-width: 46rem; padding-inline-start: calc(var(--box) + .75rem) }
.details p { margin: 0 }
.done .title, .done .minutes { color: var(--muted-foreground) }
.done .title { text-decoration: line-through }
