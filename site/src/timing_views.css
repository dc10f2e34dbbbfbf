.cycle-bar, .lights { display: flex }
.phase, .lights span { flex-basis: 0; min-width: 0 }
.lights { height: 1.75rem; margin-inline-end: 2px; overflow: hidden; border-radius: 3px }
.green { background: #17805a; color: #fff; font-size: .8rem; font-weight: 600; line-height: 1.75rem; text-align: center }
.yellow { background: #f2c230 }
.red { background: #cf3a30 }
small { display: block; overflow: hidden; color: var(--muted-foreground); font-size: .75rem; text-overflow: ellipsis; white-space: nowrap }
