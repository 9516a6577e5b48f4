.explanation { max-width: none; margin-bottom: .75rem; color: var(--muted-foreground) }
.explanation strong { color: var(--foreground) }

.year { display: grid; gap: 3px; print-color-adjust: exact }
.month { display: grid; grid-template-columns: 4.5rem repeat(31, minmax(0, 1fr)); gap: 3px; align-items: center; font-size: .78rem; color: var(--muted-foreground) }
.month small { font-size: .68rem; text-align: center }
.weekday { display: none }

.square { display: grid; place-items: center; height: 1.5rem; min-height: 0; min-width: 0; padding: 0; border-radius: 4px; background: var(--muted); font-size: .72rem; font-style: normal; font-weight: 650; line-height: 1 }
.square.counted { background: light-dark(#d9e7f3, #263a4b) }
.square.weekend { opacity: .5 }
.square.sick { background: var(--pay-tint); color: var(--pay-ink) }
.square.sick:is(.counted, [aria-pressed=true]) { background: var(--pay); color: var(--on-pay) }
.square[aria-pressed=true] { outline: 2px solid var(--foreground); outline-offset: 1px }
.square.waiting { background: var(--background); border: 1.5px dashed var(--primary-text); color: var(--primary-text) }

.legend { --gap: 1.25rem; margin-top: .75rem; font-size: .85rem; print-color-adjust: exact }
.legend span { display: flex; align-items: center; gap: .4rem }
.legend .square { width: 1.25rem; height: 1.25rem }

/* A row of 31 days would be too small to tap, even on a phone that's held sideways. */
@media screen and (width < 60rem) {
  .year { grid-template-columns: repeat(auto-fill, minmax(174px, 1fr)); gap: .75rem 10px; align-items: start }
  .month { grid-template-columns: repeat(7, minmax(24px, 1fr)); gap: 1px }
  .month.numbers { display: none }
  .month > span { grid-column: 1 / -1; font-weight: 600 }
  .month .weekday { display: block; font-size: .62rem }
  .month > .weekday + .square { grid-column: var(--first-weekday) }
  .month .square { height: max(24px, 1.9rem); align-content: center; gap: 1px }
  .month .square::before { content: attr(data-day); font-size: .62rem; font-weight: 400 }
}

@media (width < 44rem) {
  /* The months run on for more than a screen, so this stays in view below the app's bar. */
  .explanation { position: sticky; top: 3.25rem; z-index: 1; min-height: calc(3lh + 1rem); margin: 0; padding-block: .5rem; background: var(--background) }
  .legend { --gap: .6rem }
}
