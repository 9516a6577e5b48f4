@import "stet/look";

@palette { color: #1f5f8b; gray: cool }

.entrance { max-width: 27rem; padding-top: 12vh }
.entrance .brand { display: flex; align-items: center; gap: .5rem; font-size: 1.5rem; font-weight: 650; text-decoration: none }
.short-form { max-width: 28rem }

.sign-in { width: 100%; max-width: 24rem; margin-inline: auto }
.signed-out { visibility: hidden }
.sign-in-again { width: 26rem; border: 0; background: none; box-shadow: none }
.sign-in-again[open] { display: grid; gap: 1rem }
.sign-in-again > .row { order: -1 }
.sign-in-again::backdrop { background: var(--background) }
fieldset[name=code] { display: contents }
