ul { display: grid; gap: .65rem; margin: .7rem 0 0; padding: 0; list-style: none; outline: 0 }
time { width: 2.6rem; flex: none; font-weight: 600; text-align: end }
.item .held { color: var(--foreground); font-style: italic }
.settled { font-size: .9rem }
.settled b { font-weight: 400 }
.settled > :global(svg) { flex: none; color: var(--success) }
