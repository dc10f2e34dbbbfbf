@import "stet/look";

/* The green of a street sign. */
@palette { color: #0b6b4b; gray: warm }

.me { display: flex; align-items: center; gap: .5rem; color: inherit; text-decoration: none }
.short-form { max-width: 32rem }
.error-page { max-width: 36rem; margin: 10vh auto; padding-inline: 1rem }

.signal-head { display: flex; gap: .4rem; width: fit-content; padding: .45rem; border-radius: .7rem; background: #26241f }
.signal-head i { width: 1.3rem; height: 1.3rem; border-radius: 50%; background: #6b2b25 }
.signal-head i:nth-child(2) { background: #6e5a1c }
.signal-head i:nth-child(3) { background: #35e0a1; box-shadow: 0 0 .6rem #35e0a1 }

.sign-in { width: 100%; max-width: 24rem; margin-inline: auto }
.signed-out { visibility: hidden }
.sign-in-again { width: 26rem; border: 0; background: none; box-shadow: none }
.sign-in-again[open] { display: grid; gap: 1rem }
.sign-in-again > .row { order: -1 }
.sign-in-again::backdrop { background: var(--background) }
fieldset[name=code] { display: contents }
