ul { margin: 0; padding: 0; list-style: none }
li { margin: 0 }

.own-days { display: grid; gap: .5rem }
.group { display: grid; gap: .5rem; padding: .75rem 1rem; border-radius: var(--radius); background: var(--pay-tint); color: var(--pay-ink) }
.group ul { display: flex; flex-wrap: wrap; gap: .3rem }
.group li { padding: .1rem .5rem; border-radius: 1rem; background: var(--card); font-size: .85rem }

.flagged ul { display: flex; flex-wrap: wrap; gap: 0 1.25rem }

.regrades h3 { margin: 0 0 .25rem }
.changes li { display: grid; grid-template-columns: 1fr auto auto 5.75rem; gap: .5rem; align-items: center; justify-items: start; max-width: none; padding-block: .5rem }
.changes li + li { border-top: 1px solid var(--border) }
.changes i { display: grid; color: var(--muted-foreground) }
.changes small { grid-column: 1 / -1; margin-top: -.5rem; color: var(--muted-foreground) }

.net-change b { font-size: 1.25rem }
