.controls { display: flex; flex-wrap: wrap; gap: .75rem 1.25rem }
.controls > :global(:first-child) { flex: 1 1 19rem }
.controls > :global(:last-child) { flex: 1 1 11.5rem }

.revision { margin-top: .9rem; padding: .5rem .5rem .5rem .9rem; border-radius: var(--radius); background: var(--warning-soft) }
.revision header { display: flex; align-items: center; justify-content: space-between }
h3 { margin: 0; font-size: 1rem }
ul { display: grid; grid-template-columns: repeat(auto-fill, minmax(min(20rem, 100%), 1fr)); gap: .15rem 1rem; margin: 0; padding: 0; list-style: none; font-size: .85rem }
li { margin: 0 }
li b { font-weight: 600 }
li span { display: inline-block; overflow-wrap: anywhere }
del { color: var(--muted-foreground) }
