section { --gap: 1rem }
.begin { display: flex; flex-wrap: wrap; gap: .5rem }
.begin button { flex: auto; height: 3rem }
p { margin: 0; font-size: .85rem }
p:not(.alert) { color: var(--muted-foreground) }
.left-on { display: grid; grid-template-columns: minmax(0, 1fr); gap: .65rem }
