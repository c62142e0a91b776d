@import "stet/look";

/* Oiled cherry, on warm grays. The build works out the page's other colors from this one. */
@palette { color: #9a4a1c; gray: warm }

.account { flex-wrap: nowrap; justify-content: space-between }
.account > a { display: flex; align-items: center; gap: .5rem; min-width: 0; color: inherit; text-decoration: none }

/* Signing in */
.welcome { display: grid; place-items: center; min-height: 100dvh; padding: 1rem }
.sign-in { width: 100%; max-width: 24rem; margin-inline: auto }
.signed-out { visibility: hidden }
.sign-in-again { width: 26rem; border: 0; background: none; box-shadow: none }
.sign-in-again[open] { display: grid; gap: 1rem }
.sign-in-again > .row { order: -1 }
.sign-in-again::backdrop { background: var(--background) }
fieldset[name=code] { display: contents }
