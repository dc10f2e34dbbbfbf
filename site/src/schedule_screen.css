.schedule { overflow-x: auto; font-size: .8rem }
.line { display: grid; grid-template-columns: 13rem 1fr; min-width: 60rem; border-bottom: 1px solid var(--border) }
.line > :first-child { position: sticky; left: 0; align-content: center; margin: 0; background: var(--background); color: inherit; text-decoration: none }
.line > a:hover { text-decoration: underline }
.heading:not(:first-child) { margin-top: 1.1rem }
h2 { font-size: .9rem }

.days { display: grid; grid-template-columns: repeat(28, minmax(0, 1fr)); grid-auto-flow: dense; row-gap: 2px; padding-block: 3px }
time { border-radius: 1rem; color: var(--muted-foreground); text-align: center }
time[aria-current] { background: var(--primary); color: var(--primary-foreground) }

/* The stripes are the weekends. */
.track { min-height: 1.75rem; background: linear-gradient(to right, transparent calc(500% / 7), var(--land) 0) 0 0 / 25% }
.bar { overflow: hidden; margin-inline: 1px; padding-inline: .45rem; border: 1px solid var(--use-edge); border-radius: 1rem; background: var(--use-fill); color: var(--use-ink); font-size: .75rem; line-height: 1.25rem; text-decoration: none; text-overflow: ellipsis; white-space: nowrap }
.bar.held { border-radius: 3px }
.bar.waiting { border-style: dashed; background: color-mix(in srgb, var(--use-fill) 35%, transparent); color: var(--foreground) }
.bar.overdue { border-inline-end: 5px solid var(--clash) }

@media (max-width: 40rem) {
  .line { grid-template-columns: 4.5rem 1fr; min-width: 50rem }
}
