.comebacks { display: flex; flex-wrap: wrap; gap: 1rem 2.5rem; align-items: start }
figure { flex: 3 1 22rem; min-width: 0; margin: 0 }
.list { flex: 2 1 21rem; min-width: 0 }
.list b { font-weight: 600; white-space: nowrap }

.plot { display: flex; height: 11rem; border-bottom: 1px solid var(--input); print-color-adjust: exact }
.step { display: flex; flex-direction: column; justify-content: end; overflow: hidden }
.step > div { display: grid; place-items: center; background: color-mix(in srgb, var(--pay) 30%, var(--pay-tint)); color: var(--foreground); font-size: .8rem; font-weight: 600; line-height: 1 }
.step:is(:hover, :focus-visible) > div { background: var(--pay); color: var(--on-pay) }
.slim span { display: none }

.axis { position: relative; height: 1.75rem; font-size: .72rem; color: var(--muted-foreground) }
.axis span { position: absolute; padding: .2rem 0 0 .2rem; border-left: 1px solid var(--border) }
figcaption { font-size: .85rem }

@media (width < 30rem) {
  .axis span:nth-child(even) { display: none }
}
