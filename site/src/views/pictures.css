.emblem {
  display: inline-grid; flex: none; place-items: center;
  width: var(--emblem-size, 2.4rem); height: var(--emblem-size, 2.4rem); border-radius: 30%;
  background: color-mix(in oklab, var(--kind) 15%, var(--card)); color: var(--kind);
}
.emblem :global(svg) { width: 60%; height: 60% }
