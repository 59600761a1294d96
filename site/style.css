@import "stet/look";

@palette { color: #7cc4ff; gray: cool }

:root {
  --font-size: 14px;
  --mono: ui-monospace, "SF Mono", Menlo, Consolas, "DejaVu Sans Mono", monospace;

  --page: #0a0d14;
  --panel: #111622;
  --well: #0b0f18;
  --line: #232b3d;
  --accent-blue: #7cc4ff;
  --over: #2ee6ff; /* Ticks over the rollback window. */
}

/* How deep a rewind is. */
.slight { color: #b58af0 }
.felt { color: #ff6f7d }
.harsh { color: #ffcb6b }

/* What became of an input. */
.before_log { color: #4a4d55 }
.after_log { color: #3b3444 }
.punctual { color: #17654f }
.right { color: #243a5c }
.wrong { color: #b92f50 }
.lost { color: #6b5a22 }

.over { color: var(--over); fill: currentColor }

html, body { background: var(--page) }

dialog { background: #161c2b }

h2 { margin: 0; font-size: 1rem }

.panel {
  display: grid;
  align-content: start;
  grid-template-columns: minmax(0, 1fr);
  gap: 10px;
  padding: 12px 16px 14px;
  border: 1px solid var(--line);
  border-radius: 12px;
  background: var(--panel);
}

.panel > header { display: flex; flex-wrap: wrap; align-items: center; gap: 6px 12px }

.hint { margin: 0; color: var(--muted-foreground); font-size: 0.8rem }

.legend { display: flex; flex-wrap: wrap; gap: 4px 12px; padding: 0; list-style: none }
.legend li { display: flex; align-items: center; gap: 5px; margin: 0 }
.legend i { width: 12px; height: 10px; border-radius: 2px }

/* A table of figures, tight enough for six columns on a phone. */
.figures table { width: 100%; min-width: 0 }
.figures th, .figures td { height: 29px; padding: 0 3px; font-size: 0.85rem; white-space: nowrap }
.figures tr { --row-background: var(--panel) }
.figures th { background: var(--panel) }

@media (max-width: 420px) {
  .figures th { font-size: 0.72rem; white-space: normal }
  .figures td { font-size: 0.78rem }
}

.playhead {
  inset-block: 0;
  background: #7cc4ff30;
  box-shadow: 0 0 0 1px #7cc4ffb0;
  will-change: transform; /* It can then move without the arcs under it being repainted. */
}

/* How sure a machine is of an input. */
.slot-confirmed { border: 1px solid #1f8568; background: #124a3c }
.slot-arrived { border: 1px solid #3f6296; background: #243a5c }
.slot-guessed { border: 1px dashed #8794ad }
.slot-before_log { background: #4a4d55 }
.slot-after_log { background: #3b3444 }
.slot-changed { background: #b92f50 }
.slot-changed.slot-guessed { background: #b92f5055 }
