#stopped { overflow-wrap: anywhere }

.strips { --strip-height: 24px; display: grid; grid-template-columns: fit-content(40%) minmax(0, 1fr) }

.names, #heat { display: grid; align-content: start; gap: 3px }
.names { min-width: 52px; padding-right: 6px }
.names span { overflow: hidden; line-height: var(--strip-height); text-overflow: ellipsis; white-space: nowrap }

#heat { position: relative; cursor: crosshair; touch-action: pan-y; user-select: none }

.patch { inset-block: -3px; border-radius: 3px; outline: 2px solid #fff }
.in-view { bottom: -9px; height: 3px; border-radius: 2px; background: var(--accent-blue) }

.axis { position: relative; grid-column: 2; height: 22px; font: 10.5px var(--mono) }
.axis span { position: absolute; top: 11px; translate: -50% }

.patches { display: flex; flex-wrap: wrap; align-items: center; gap: 6px }
.rough, .overrun { border: 1px solid var(--line); border-radius: 99px; background: var(--well); font-weight: 400 }
.rough:hover, .rough[aria-pressed="true"] { border-color: var(--accent-blue); color: var(--accent-blue) }
.overrun { max-width: 100%; white-space: normal; overflow-wrap: anywhere }
.overrun:hover, .overrun[aria-pressed="true"] { border-color: var(--over); color: var(--over) }

.window { display: flex; align-items: center; gap: 8px }
.window input { width: 4.6rem; min-height: 0; padding-block: 3px }
.window input:invalid { border-color: #ff6f7d }

.strip {
  width: 100%;
  height: var(--strip-height);
  border-radius: 3px;
  background: var(--well);
  shape-rendering: crispEdges;
}

.strip rect { fill: currentColor }

/* The outline sets a mark off from the brightest heat. */
.strip .over { stroke: var(--well); stroke-width: 2px; paint-order: stroke; vector-effect: non-scaling-stroke }
.heat-0 { color: var(--well) }
.heat-1 { color: #221838 }
.heat-2 { color: #43205a }
.heat-3 { color: #862a6e }
.heat-4 { color: #d1435e }
.heat-5 { color: #f5704f }
.heat-6 { color: #fcab5c }
.heat-7 { color: #fde9a0 }

.key { display: flex; align-items: center; margin-left: auto }
.key span { padding-inline: 6px }
.key i { width: 14px; height: 10px; background: currentColor }
