.clashes { --gap: .6rem; padding: .8rem 1rem; border: 1px solid var(--clash); border-radius: var(--radius); background: color-mix(in srgb, var(--clash) 6%, var(--background)) }
h3 { color: var(--clash) }
small { display: block; color: var(--muted-foreground) }
.row { padding-top: .6rem; border-top: 1px solid var(--border) }
