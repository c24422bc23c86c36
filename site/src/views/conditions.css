.condition { display: block; min-width: 0; margin: 0; padding: 0; border: 0 }
.condition legend { margin-bottom: .4rem; padding: 0; font-size: .875rem; font-weight: 600 }

.skies { display: grid; grid-template-columns: repeat(5, 1fr); gap: .3rem }
.skies button {
  flex-direction: column; justify-content: start; gap: .25rem;
  height: auto; min-width: 0; padding: .55rem .3rem .4rem;
  font-size: .75rem; line-height: 1.15; white-space: normal;
}
.skies button :global(svg) { width: 1.5rem; height: 1.5rem }
.skies button[aria-pressed=true] {
  border-color: var(--primary); background: var(--selected); color: var(--primary-text);
  box-shadow: inset 0 0 0 1px var(--primary);
}

.counter { display: flex; gap: .3rem }
.counter button { width: 2.75rem; height: 2.75rem; padding: 0; touch-action: manipulation }
.counter :global(input) { width: 3.5rem; height: 2.75rem; font-size: 1.25rem; font-weight: 600; text-align: center }

.reading { display: flex; align-items: center; gap: .75rem; height: 2.75rem }
.reading input { flex: 1; min-width: 0 }
.reading output { min-width: 3.2rem; font-size: 1.25rem; font-weight: 600; text-align: end }
