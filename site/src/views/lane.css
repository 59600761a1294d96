.lane { display: block; width: 100%; border-radius: 6px; background: var(--well) }
.lane + .lane, .senders + .senders { margin-top: 6px }

.senders { display: grid; grid-template-rows: 1fr; color: var(--muted-foreground); font-size: 0.85rem }
.senders span { overflow: hidden; text-overflow: ellipsis; white-space: nowrap }

.name { fill: var(--foreground); font-size: 12.5px; font-weight: 600 }

line.depth { stroke: var(--line); stroke-dasharray: 2 4 }

/* The labels share a cell, so that the gutter is as wide as the widest. */
.depths { display: grid; place-items: start end }
small.depth { position: relative; grid-area: 1 / 1; translate: 0 -50%; font-size: 10px; white-space: nowrap }

.unconfirmed { fill: #131d30; stroke: #2a3c59 }
.tint { fill-opacity: 0.16 }

.arcs { fill: currentColor; fill-opacity: 0.09; stroke: currentColor; stroke-width: 1.6 }
.arcs.dense { stroke-width: 0.8 }
.arrowheads { fill: currentColor }
.recorded { fill: none; stroke: #8794ad99; stroke-dasharray: 3 3 }
.current { fill: #fff2; stroke: #fff; stroke-width: 2.5 }
