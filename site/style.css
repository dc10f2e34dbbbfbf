@import "stet/look";
@import "./permit.css";

/* The green of a street sign. */
@palette { color: #0b6b4b; gray: warm }

.me { display: flex; align-items: center; gap: .5rem; color: inherit; text-decoration: none }
.short-form { max-width: 32rem }
.error-page { max-width: 36rem; margin: 10vh auto; padding-inline: 1rem }

.signal-head { display: flex; gap: .4rem; width: fit-content; padding: .45rem; border-radius: .7rem; background: #26241f }
.signal-head i { width: 1.3rem; height: 1.3rem; border-radius: 50%; background: #6b2b25 }
.signal-head i:nth-child(2) { background: #6e5a1c }
.signal-head i:nth-child(3) { background: #35e0a1; box-shadow: 0 0 .6rem #35e0a1 }

.sign-in { width: 100%; max-width: 24rem; margin-inline: auto }
.signed-out { visibility: hidden }
.sign-in-again { width: 26rem; border: 0; background: none; box-shadow: none }
.sign-in-again[open] { display: grid; gap: 1rem }
.sign-in-again > .row { order: -1 }
.sign-in-again::backdrop { background: var(--background) }

/* A borrowed signal is work-zone orange, and a held one is blue, on every screen. */
:root {
  --land: light-dark(#f1eee4, #1f1e1b);
  --asphalt: light-dark(#66696b, #55585a);
  --clash: light-dark(#c4231c, #e5483f);
}
.borrowed { --use-fill: #f7a23b; --use-edge: #a85a00; --use-ink: #2b1700 }
.held { --use-fill: light-dark(#d5e6f8, #1d3a5a); --use-edge: light-dark(#2f6bab, #79aee6); --use-ink: light-dark(#12385f, #dcebfb) }
.free { --use-fill: light-dark(#fff, #2b2a26); --use-edge: #8b8d8c; --use-ink: var(--foreground) }

.swatch { display: inline-block; width: .85rem; height: .85rem; margin-inline-end: .35rem; vertical-align: -.1rem; border: 1.5px solid var(--use-edge); border-radius: 50%; background: var(--use-fill) }
.swatch.held { border-radius: 20% }
.swatch.clashing { border: 0; background: var(--clash) }
.swatch.coordinated { width: 1.4rem; height: .5rem; vertical-align: .05rem; border: 0; border-radius: 0; background: var(--asphalt) }

.with-side { display: grid; grid-template-columns: minmax(0, 1fr); gap: 1.5rem 2.5rem; align-items: start; max-width: none }
@media (min-width: 60rem) {
  .with-side { grid-template-columns: minmax(0, 1fr) 23rem }
  .wide-side { grid-template-columns: minmax(0, 1fr) 27rem }

  /* This puts a form's refusal just under its button, in the side column. */
  form.with-side { grid-template-rows: auto 1fr; row-gap: 1rem }
  form.with-side > :first-child { grid-row: span 2 }
}
.list small { display: block }

.stats { display: grid; grid-template-columns: repeat(3, 1fr); white-space: nowrap }
@media (max-width: 40rem) {
  .stats dd { font-size: 1.3rem }
}
