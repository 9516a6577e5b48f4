@import "stet/look";

@palette { color: #1f5f8b; gray: cool }

/* Each kind of pay has a fill, the color of text on that, and a pale tint with its own text color. */
.pay-full { --pay: light-dark(#17806d, #3fbfa5); --on-pay: light-dark(#fff, #06231d); --pay-tint: light-dark(#dcf2ec, #12362f); --pay-ink: light-dark(#0d5c4e, #8fe3d1) }
.pay-half { --pay: #efb034; --on-pay: #3d2a00; --pay-tint: light-dark(#fdf0d1, #3b2e10); --pay-ink: light-dark(#764f00, #f6d188) }
.pay-unpaid { --pay: light-dark(#b8405e, #ee8aa2); --on-pay: light-dark(#fff, #33060f); --pay-tint: light-dark(#fbe4ea, #401c26); --pay-ink: light-dark(#952a46, #f7b6c6) }
.badge.pay { background: var(--pay-tint); color: var(--pay-ink); border-color: transparent; box-shadow: none }

.entrance { max-width: 26rem; padding: 12vh 1rem 2rem }
.entrance .brand { display: flex; align-items: center; gap: .5rem; font-size: 1.5rem; font-weight: 650; text-decoration: none }
.flow > p { max-width: none }
.stats > [class*=pay-] { border-top: 3px solid var(--pay) }
.payment { max-width: 36rem }
.short-form { max-width: 28rem }

.sign-in { width: 100%; max-width: 24rem; margin-inline: auto }
.signed-out { visibility: hidden }
.sign-in-again { width: 26rem; border: 0; background: none; box-shadow: none }
.sign-in-again[open] { display: grid; gap: 1rem }
.sign-in-again > .row { order: -1 }
.sign-in-again::backdrop { background: var(--background) }
