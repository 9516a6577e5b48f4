.months { position: relative; display: grid; grid-template-columns: repeat(auto-fit, minmax(14rem, 1fr)); gap: 1rem 2rem }
.earlier, .later { position: absolute; top: 0 }
.earlier { left: 0 }
.later { right: 0 }

.month { display: grid; grid-template-columns: repeat(7, 1fr); gap: 3px; align-content: start; text-align: center }
.month h2 { grid-column: 1 / -1; margin: 0 0 .25rem; font-size: 1rem; line-height: 2.25rem }
.month small { font-size: .72rem; color: var(--muted-foreground) }

.day { display: grid; place-items: center; height: 2.3rem; border-radius: var(--radius); font-variant-numeric: tabular-nums }
.day.weekend { color: var(--muted-foreground) }
.day:enabled:hover { background: var(--accent) }
.day[aria-current] { box-shadow: inset 0 0 0 1.5px var(--primary); font-weight: 650 }
.day:enabled[aria-pressed=true] { background: var(--primary); color: var(--primary-foreground); font-weight: 650 }
.day:disabled { opacity: .35 }
.day.taken { opacity: 1; background: var(--secondary); color: var(--muted-foreground); text-decoration: line-through }
