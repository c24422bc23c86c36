h2 { margin: 0; font-family: var(--font-heading) }
.pictures { display: flex; flex-wrap: wrap; gap: .3rem }
.pictures [aria-pressed=true] { background: var(--selected); color: var(--primary-text); box-shadow: inset 0 0 0 2px var(--primary) }
.remove { margin-inline-end: auto; color: var(--destructive) }
.hint { margin-top: -.6rem; color: var(--muted-foreground) }
