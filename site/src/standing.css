.standing { display: grid; grid-template-columns: repeat(3, 1fr); gap: .75rem }
.card { display: grid; gap: .25rem; align-content: center }
strong { font-size: 1.9rem; font-weight: 650; line-height: 1.2; letter-spacing: -.02em }
.next { background: var(--pay-tint); color: var(--pay-ink); border-color: transparent; box-shadow: none }
.next strong { font-size: 2.4rem }
.pot span, .pot small { color: var(--muted-foreground) }
.gauge { height: .5rem; margin-block: .25rem; border-radius: 1rem; background: var(--accent); overflow: hidden }
.gauge div { height: 100%; background: var(--pay) }
.if-accepted { grid-column: 1 / -1; max-width: none }

@media (width < 62rem) {
  .standing { grid-template-columns: 1fr 1fr }
  .next { grid-column: 1 / -1 }
}
