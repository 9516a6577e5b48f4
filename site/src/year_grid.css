.explanation { max-width: none; margin-bottom: .75rem; color: var(--muted-foreground) }
.explanation strong { color: var(--foreground) }

.year { display: grid; gap: 3px; print-color-adjust: exact }
.month { display: grid; grid-template-columns: 4.5rem repeat(31, minmax(0, 1fr)); gap: 3px; align-items: center; font-size: .78rem; color: var(--muted-foreground) }
.month small { font-size: .68rem; text-align: center }

.square { display: grid; place-items: center; height: 1.5rem; min-height: 0; min-width: 0; padding: 0; border-radius: 4px; background: var(--muted); font-size: .72rem; font-style: normal; font-weight: 650; line-height: 1 }
.square.counted { background: light-dark(#d9e7f3, #263a4b) }
.square.weekend { opacity: .5 }
.square.sick { background: var(--pay-tint); color: var(--pay-ink) }
.square.sick:is(.counted, [aria-pressed=true]) { background: var(--pay); color: var(--on-pay) }
.square[aria-pressed=true] { outline: 2px solid var(--foreground); outline-offset: 1px }
.square.waiting { background: var(--background); border: 1.5px dashed var(--primary-text); color: var(--primary-text) }

.legend { --gap: 1.25rem; margin-top: .75rem; font-size: .85rem; print-color-adjust: exact }
.legend span { display: flex; align-items: center; gap: .4rem }
.legend .square { width: 1.25rem; height: 1.25rem }

@media (width < 44rem) {
  .explanation { min-height: 3lh }
  .month { grid-template-columns: 3.3rem repeat(31, minmax(0, 1fr)); gap: 1px; font-size: .68rem }
  .month small { display: flex; justify-content: center; white-space: nowrap }
  .month small:not(:nth-of-type(5n), :first-of-type) { visibility: hidden }
  .month .square { border-radius: 2px; font-size: .55rem }
  .legend { --gap: .6rem }
}
