.timeline { --captions: 12rem; --emblem-size: 1.9rem; position: relative; margin-inline-end: .9rem; padding-top: 2.4rem }
ul { margin: .6rem 0 0; padding: 0; list-style: none }

/* The hours and the line for now lie across all of the lanes. */
.lanes { position: absolute; inset: .9rem 0 0 var(--captions); pointer-events: none }
.hour { position: absolute; inset-block: 0; translate: -50%; font-size: .75rem; color: var(--muted-foreground) }
.hour::after { content: ""; position: absolute; inset: 1.3rem auto 0 50%; border-left: 1px solid var(--border) }
.dusk { position: absolute; inset: 1.3rem 0 0; background: color-mix(in oklab, var(--water) 9%, transparent) }
.dusk span { position: absolute; top: -2.2rem; left: 0; translate: -50%; font-size: .75rem; font-weight: 600 }
.now { position: absolute; z-index: 1; inset-block: 1.3rem 0; border-left: 2px solid var(--primary); translate: -1px }
.track .now { display: none; inset-block: 0 }
.lanes .now::before { content: ""; position: absolute; top: -3px; left: -5px; width: 8px; height: 8px; border-radius: 50%; background: var(--primary) }

.lane { position: relative; display: grid; grid-template-columns: var(--captions) minmax(0, 1fr); align-items: center; margin: 0 }
li.lane { padding-block: .2rem }
.caption { display: grid; margin: 0; padding-inline-end: .5rem; font-size: .875rem; line-height: 1.2 }
.caption b { font-weight: 600 }
.caption small { font-size: .75rem; color: var(--muted-foreground) }
.named { grid-template-columns: auto 1fr; align-items: center; column-gap: .5rem }
.named > :global(:first-child) { grid-row: span 2 }

.track { position: relative; height: 1.1rem; border-radius: 6px; background: color-mix(in oklab, var(--kind) 7%, transparent) }
.unpowered { background: repeating-linear-gradient(-45deg, color-mix(in oklab, var(--kind) 30%, transparent) 0 2px, transparent 2px 8px) }
.bar { position: absolute; inset-block: 0; border-radius: 5px; background: var(--kind); transition: left .3s, width .3s }
.bar.past { background: color-mix(in oklab, var(--kind) 40%, var(--card)) }

.power { height: 9rem }
.battery { height: 4.75rem; margin-top: .7rem }
.track > svg { display: block; width: 100%; height: 100%; overflow: visible }
polyline { fill: none; stroke-width: 2; stroke-linejoin: round; vector-effect: non-scaling-stroke }
.sunlight { fill: var(--sun); opacity: .28 }
.sun-edge { stroke: var(--sun) }
.load { fill: var(--kind) }
.charge { fill: var(--foreground); opacity: .07 }
.charge-edge { stroke: var(--foreground) }

.mark { position: absolute; inset-inline: 0; border-bottom: 1px dashed var(--muted-foreground); font-size: .7rem; line-height: 1.4; text-align: end; color: var(--muted-foreground) }
.mark.below { border-top: 1px dashed var(--muted-foreground); border-bottom: 0; translate: 0 100% }

/* The line for now passes behind a mark's label. */
.mark { z-index: 2 }
.mark span { padding-inline: .2rem; border-radius: 3px; background: var(--card) }

@media (max-width: 40rem) {
  .timeline { --captions: 0rem; --emblem-size: 1.4rem; margin-inline: .7rem }
  .lane { grid-template-columns: minmax(0, 1fr); row-gap: .2rem; padding-top: .3rem }
  .caption { display: flex; align-items: center; gap: .5rem; padding: 0 }
  .caption small { margin-inline-start: auto; text-align: end }
  .hour { font-size: .65rem }
  .hour::after { bottom: auto; height: 16.5rem }
  /* The captions are between the tracks here, so each track has its own piece of the line. */
  .lanes .now { bottom: auto; height: 0 }
  .track .now { display: block }
  li .track { height: .7rem }
  .battery { margin-top: 0 }
}

@media (prefers-reduced-motion: reduce) { .bar { transition: none } }
