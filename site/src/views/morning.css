section { --gap: 1rem }
.begin { display: flex; flex-wrap: wrap; gap: .5rem }
.begin button { flex: auto; height: 3rem }
p { margin: 0; font-size: .85rem; color: var(--muted-foreground) }
