.zoom { display: flex; align-items: center; gap: 2px; margin-left: auto }
.zoom .hint { margin-right: 8px }

.lanes { display: grid; grid-template-columns: fit-content(40%) minmax(0, 1fr) }
.gutter { min-width: 52px; padding: 20px 6px 0 0 }

#stage {
  position: relative;
  overflow: hidden;
  cursor: grab;
  touch-action: pan-y;
  user-select: none;
}

#stage:active { cursor: grabbing }

.patch { inset-block: 19px 0; border: 1px solid #fff4; border-top: 2px solid #fff; border-bottom: 0 }

.ruler {
  display: block;
  width: 100%;
  height: 20px;
  fill: var(--muted-foreground);
  font: 10.5px var(--mono);
  text-anchor: middle;
}

.legend .arc-key { border: 2px solid; border-bottom: 0; border-radius: 8px 8px 0 0 }
.legend .recorded { border-width: 1px 1px 0; border-style: dashed }
.unconfirmed-key { border-top: 1px solid #3c5478; background: #17233a }
.cell-key, .over { background: currentColor }
