@import "stet/look";

@palette { color: #1f6b45; gray: warm }

.color-1 { --color: light-dark(#2f7fc1, #5aa5e0) }
.color-2 { --color: light-dark(#d9921a, #e8ac45) }
.color-3 { --color: light-dark(#2a9d84, #4cc0a6) }
.color-4 { --color: light-dark(#8961c9, #ab8be0) }
.color-5 { --color: light-dark(#d670a6, #e594c0) }
.color-6 { --color: light-dark(#82992b, #a6bd50) }
.color-7 { --color: light-dark(#96664a, #bd8f73) }
.color-8 { --color: light-dark(#4d5f80, #94a5c4) }

.department { display: inline-flex; align-items: baseline; gap: .4em; overflow-wrap: anywhere }
.department::before { content: ""; flex: none; width: .7em; height: .7em; border-radius: 3px; background: var(--color) }

.stats dd:first-of-type { font-size: 1.375rem }
.stats a { color: inherit }
h1 { overflow-wrap: anywhere }

.decision { display: flex; flex-wrap: wrap; align-items: center; gap: .75rem 1.5rem; padding: .875rem 1rem; border: 1px solid var(--border); border-radius: var(--radius); background: var(--card) }
.verdict { flex: 1 1 16rem; margin: 0; font-weight: 600 }
.verdict > span { display: flex; align-items: center; gap: .5rem }

.color-key { --gap: 1rem }
.week-picker { --gap: .25rem; flex-wrap: nowrap }

.week-cell { display: grid; gap: .2rem; min-width: 5.25rem; padding-block: .5rem; color: inherit; text-decoration: none }
.week-cell[href]:hover { color: var(--primary-text); text-decoration: underline }

.list small { white-space: normal }
.job-list li { position: relative }
.job-list a { color: inherit; font-weight: 600; text-decoration: none; overflow-wrap: anywhere }
.job-list a::after { content: ""; position: absolute; inset: 0 }
.job-list li:hover a { color: var(--primary-text); text-decoration: underline }
.job-list [data-tip] { position: relative }

.store-name { display: grid; line-height: 1.3 }
.store-name small { font-weight: 400; white-space: nowrap }
.store-week { display: block }
.store-choice { display: flex; align-items: center; gap: .75rem }
.bar-cell { width: 50%; white-space: normal }
tr:has(.overloaded) { --row-background: color-mix(in srgb, var(--destructive-soft) 45%, var(--background)) }
.instructions { white-space: pre-wrap; overflow-wrap: anywhere }

/* The rest of its row is a link to the store, so a finger needs some room around it. */
.behind { margin: -.5rem; padding: .5rem; white-space: nowrap }

.people-table .row { flex-wrap: wrap; row-gap: .25rem }

.who { display: grid; text-align: start; line-height: 1.2 }
.who small { color: var(--muted-foreground); font-weight: 400 }

.pair { display: grid; grid-template-columns: 1fr 1fr; gap: 1rem; align-items: start; align-content: start }
.stack:has(+ .pair) { --gap: 1rem }
.short-form { max-width: 28rem }

.lobby { box-sizing: border-box; max-width: 32rem; margin-inline: auto; padding: 10vh 1rem 2rem }
.sign-in { width: 100%; max-width: 24rem; margin-inline: auto }
.sign-in .mark { width: 3rem; height: 3rem; padding: .6rem; border-radius: var(--radius); background: var(--primary); color: var(--primary-foreground) }
.signed-out { visibility: hidden }
.sign-in-again { width: 26rem; border: 0; background: none; box-shadow: none }
.sign-in-again[open] { display: grid; gap: 1rem }
.sign-in-again > .row { order: -1 }
.sign-in-again::backdrop { background: var(--background) }
fieldset[name=code] { display: contents }

/* The regional manager's six links only fit beside the name without their icons. */
@media (48rem < width <= 70rem) {
  .shell > header nav svg { display: none }
}

/* Any narrower, and a table's rows are cards. */
@media (width > 48rem) {
  .data-table .name-cell { min-width: 5.5rem; white-space: normal; overflow-wrap: anywhere }
  :is(.people-table, .stores-table) .name-cell { min-width: 9rem }

  /* The later weeks scroll under the Edit buttons. */
  .stores-table { margin-inline-end: 0; padding-inline-end: 0; scroll-padding-inline-end: 3.5rem }
  .stores-table tr:has(.table-actions) > :last-child { position: sticky; inset-inline-end: 0 }
}

/* Their columns only fit on a tablet if they're closer together, and dates and times wrap. */
@media (48rem < width <= 64rem) {
  :is(.outstanding-table, .jobs-table) :is(th, td) { padding: .375rem; white-space: normal; text-wrap: balance }
  .outstanding-table .name-cell { max-width: 8rem }
}

@media (max-width: 60rem) {
  .who { display: none }
}

@media (max-width: 40rem) {
  .stats { grid-template-columns: repeat(3, 1fr); gap: .75rem; font-size: .75rem }
  .stats dt { font-size: inherit }
  .stats dd:first-of-type { font-size: 1rem }
  tr:has(.bar-cell) { display: flex; flex-wrap: wrap }
  tr:has(.bar-cell) > :first-child, .bar-cell { flex: 1 0 100%; width: 100% }
}
