/* The ruled paper of an application or a permit. */
.paper {
  --paper: light-dark(#fffcf0, #24221c);
  --rule: light-dark(#3c4a42, #8d9a90);
  --typed: light-dark(#17367a, #b4cbff);
  --typewriter: ui-monospace, "Liberation Mono", Menlo, Consolas, monospace;
  border: 4px double var(--rule);
  background: var(--paper);
  box-shadow: 0 .4rem 1.2rem #0000001a;
  counter-reset: part;
  print-color-adjust: exact;
}
.paper.continued { counter-reset: none; scroll-margin-top: 4.5rem }

.letterhead { display: flex; flex-wrap: wrap; align-items: center; gap: .5rem 1rem; padding: 1rem }
.letterhead > div { flex: 1 1 12rem }
.letterhead h1 { margin: .15rem 0 0; font: 700 1.45rem/1.2 Georgia, "Times New Roman", serif }
.letterhead p, .caption { color: var(--muted-foreground); font-size: .7rem; font-weight: 600; letter-spacing: .07em; text-transform: uppercase }
.seal { display: grid; place-items: center; width: 3.25rem; height: 3.25rem; border: 4px double var(--rule); border-radius: 50%; color: var(--rule) }
.seal svg { width: 1.5rem; height: 1.5rem }
.serial b { display: block; color: var(--clash); font: 700 1.15rem var(--typewriter); letter-spacing: 0; text-transform: none }

.paper .part-title { margin: 0; padding: .25rem .75rem; background: light-dark(#3c4a42, #3f4a43); color: #fffcf0; font-size: .75rem; letter-spacing: .1em; text-transform: uppercase }
.part-title::before { content: counter(part, upper-alpha) ". "; counter-increment: part }

/* The rules between boxes are their background, showing through the gaps. */
.boxes { display: flex; flex-wrap: wrap; gap: 1px; background: var(--rule) }
.box { display: grid; flex: 1 1 auto; align-content: start; gap: .15rem; min-width: 0; padding: .5rem .75rem; background: var(--paper) }
.whole-line { flex-basis: 100% }
.typed { color: var(--typed); font-family: var(--typewriter); overflow-wrap: anywhere; white-space: pre-line }
.typed a { color: inherit }
.typed ol { margin: 0; padding: 0; list-style-position: inside }
.plan .box { flex-basis: 14rem }
@media (min-width: 35rem) {
  .comparison { grid: auto-flow 3rem / 6.5rem minmax(0, 1fr); padding-top: .9rem }
  .comparison .caption, .comparison p { line-height: 1.75rem }
}
.conditions { max-width: none; margin: 0; padding: .6rem .75rem; border-top: 1px solid var(--rule); color: var(--muted-foreground); font: .85rem/1.35 Georgia, "Times New Roman", serif }

.stamp { place-self: center; margin: .4rem; padding: .15rem .9rem; border: 4px double; border-radius: .4rem; color: var(--typed); font-size: 1.2rem; font-weight: 800; letter-spacing: .15em; text-transform: uppercase; rotate: -4deg }
.stamp.running, .stamp.kept { color: var(--primary-text) }
.stamp.overdue, .stamp.canceled { color: var(--clash) }
.stamp.waiting, .stamp.lapsed { color: light-dark(#8a5200, #f0b452) }

/* An application's fields are lines to type on. */
.blank { flex-basis: 8.5rem }
.box label { gap: .1rem }
.blank :is(input, select), .box textarea { width: 100%; padding-inline: .3rem; border: 0; border-radius: 0; box-shadow: none; color: var(--typed); font-family: var(--typewriter) }
.blank :is(input, select) { border-bottom: 1px solid var(--rule); background-color: color-mix(in srgb, var(--typed) 6%, transparent) }
.box textarea { min-height: 4.8rem; padding-block: 0; background: linear-gradient(transparent calc(100% - 1px), var(--rule) 0) 0 0 / 100% 1.6rem local color-mix(in srgb, var(--typed) 6%, transparent); line-height: 1.6rem; resize: none }
.choice { display: flex; flex-basis: max(45%, 15rem); align-items: center; gap: .75rem; cursor: pointer }
.choice small { display: block; color: var(--muted-foreground); font-weight: 400 }

/* The note above an application that was begun earlier. */
.application > .draft { display: flex; flex-wrap: wrap; align-items: center; gap: .5rem; padding: .75rem; border-radius: var(--radius); background: var(--muted) }
.application > .draft > * { margin: 0 }
.application > .draft p { flex-grow: 1 }
.application > .draft dl { flex-basis: 100% }

/* A line of a permit that's still being filled in. */
.entry-form { flex-basis: 100% }
.entry-form .buttons { display: flex; align-items: center; justify-content: end; gap: .5rem }
.entry-form .form-error { flex-basis: 100%; max-width: none; margin: 0; padding: .5rem .75rem; border-radius: 0; background: var(--paper) }

/* The field log's tables are ruled like its boxes. */
.ruled { --border: var(--rule); --row-background: var(--paper); grid-template-columns: minmax(0, 1fr); gap: .5rem }
.ruled td { color: var(--typed) }
:is(.ruled, .study) :is(td, th) { min-width: 0; padding-inline: .3rem }
.ruled td small { display: block; color: var(--muted-foreground); overflow-wrap: anywhere }
.ruled del { color: var(--muted-foreground); text-decoration: line-through 2px var(--clash) }
.study { min-width: 0 }
.study h3 { margin: .4rem .3rem 0; color: var(--foreground) }
.study td:last-child { width: 45% }

@media print { #actions, .entry-form, .to-log, #runs td button { display: none } }
