.now { --gap: .75rem; outline: 0 }
.now > header { display: flex; align-items: center; justify-content: space-between; gap: 1rem }
.draw { display: flex; align-items: center; gap: .5rem; font-size: .8rem; color: var(--muted-foreground) }
.draw meter { width: 5rem }

.prompts { display: grid; gap: .6rem }
.prompt {
  --emblem-size: 2.9rem;
  display: grid; grid-template-columns: auto minmax(0, 1fr); gap: .6rem .75rem; padding: .85rem;
  border: 2px solid var(--kind); border-radius: 12px; background: color-mix(in oklab, var(--kind) 5%, var(--card));
}
.prompt h3 { margin: 0; font-size: 1.15rem }
.prompt p { margin: 0; font-size: .875rem; color: var(--muted-foreground) }
.prompt footer { grid-column: 1 / -1; display: flex; flex-wrap: wrap; align-items: center; gap: .4rem }
.prompt footer > button { flex: 1 1 auto; height: 2.75rem }

.rest { display: flex; align-items: center; gap: .75rem; margin: 0; padding: .9rem; border-radius: 12px; background: var(--paper) }
.rest :global(svg) { flex: none; width: 1.4rem; height: 1.4rem; color: var(--muted-foreground) }

.running progress { width: 100%; height: .35rem; margin-top: .25rem; accent-color: var(--kind) }
.running progress::-webkit-progress-value { background: var(--kind) }
.running progress::-moz-progress-bar { background: var(--kind) }
