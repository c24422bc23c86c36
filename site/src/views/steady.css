/* However short a report leaves the page, it can stay scrolled to where it was. */
section :global(.controls) { position: relative }
.steady :global(.controls)::after { content: ""; position: absolute; top: 100%; width: 1px; height: 100vh; pointer-events: none }
