.tonight {
  --tone: var(--success);
  display: flex; flex-wrap: wrap; align-items: center; gap: .5rem .9rem;
  padding: .8rem 1rem; border-radius: var(--radius); background: var(--success-soft);
}
.tonight.short { --tone: var(--destructive); background: var(--destructive-soft) }
.tonight > :global(svg) { width: 1.9rem; height: 1.9rem; color: var(--tone) }
.tonight > div { flex: 1 1 13rem }
.tonight h2 { margin: 0; font-family: var(--font-heading); font-size: 1.2rem; color: var(--tone) }
p { margin: 0; font-size: .875rem }
dl { display: flex; flex-wrap: wrap; gap: .4rem 1.5rem; margin: 0 0 0 2.8rem }
dl div { display: block }
dt { font-size: .75rem; color: var(--muted-foreground) }
dd { margin: 0; font-size: 1.35rem; font-weight: 650; line-height: 1.1 }
dd small { display: block; font-size: .75rem; font-weight: 400; line-height: 1.5 }
