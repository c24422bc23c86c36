.groups { display: grid; grid-template-columns: repeat(2, minmax(0, 1fr)); gap: 1rem }
section { display: flex; flex-direction: column }
section h2 { color: var(--kind) }
section > p { margin: 0 0 .75rem; font-size: .875rem; color: var(--muted-foreground) }
.column { flex: 1; min-height: 3.5rem }
.chore { flex: 1; min-width: 0; padding-block: .3rem }
.tags { display: flex; flex-wrap: wrap; gap: .25rem; margin-top: .2rem }
.tags .badge { font-size: .72rem }
.tags .first { max-width: 100%; height: auto; white-space: normal; overflow-wrap: anywhere }
.tags:empty { display: none }

@media (max-width: 50rem) {
  .groups { grid-template-columns: minmax(0, 1fr) }
}
