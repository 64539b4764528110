.load { display: grid; gap: .35rem; width: 100%; min-width: 12rem; padding-block: .3rem }
.bar { display: flex; height: .875rem }
.track { flex: 5 1 0; display: flex; overflow: hidden; border-radius: 4px; background: var(--accent) }
.track:has(+ .margin) { border-start-end-radius: 0; border-end-end-radius: 0 }
.margin { flex: 1 1 0; display: flex; margin-block: -3px; padding-block: 3px; border-inline-start: 2px solid var(--foreground) }

.part { flex: none; background: var(--color) }
.track .part + .part { border-inline-start: 1px solid var(--background) }
.extra { background: repeating-linear-gradient(135deg, var(--muted-foreground) 0 2px, var(--background) 2px 5px) }
.spill { min-width: 4px; border-radius: 0 4px 4px 0; background: var(--destructive-fill) }

.shares, .key { display: flex; flex-wrap: wrap; gap: 0 .8rem; margin: 0; padding: 0; list-style: none; font-size: .75rem; color: var(--muted-foreground) }
.key > span { display: inline-flex; align-items: center; gap: .4em }
.key .part { width: 1.25rem; height: .7rem; border-radius: 2px }
