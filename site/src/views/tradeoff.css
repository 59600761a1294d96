.scope { display: flex; flex-wrap: wrap; align-items: center; gap: 6px }
.scope b { margin-right: auto; font-weight: 500 }

.delay { display: grid; grid-template-columns: minmax(0, 1fr) minmax(0, 9rem); gap: 16px }
input, select { width: 100%; min-width: 0 }
select { text-overflow: ellipsis }

#outcome { min-height: 3lh; margin: 0 }
#advice { min-height: 2lh; margin: 0 }
#outcome, #advice, .hint { overflow-wrap: anywhere }
#outcome b, #advice b { white-space: nowrap }

.choices :global(tr) { position: relative }
.choices :global(tr:has([aria-pressed="true"])) { --row-background: #22314d; font-weight: 700 }

/* A row's button covers the whole row. */
.try::after { content: ""; position: absolute; inset: 0 }

.gauge { display: grid; justify-items: right; gap: 1px; padding-top: 5px; line-height: 1.3 }
.bar { width: var(--share); height: 4px }
.lag .bar { background: #3f86c6 }
.rewinds { padding-left: 10px }
.rewinds .bar { background: #d1435e }
