header { font-variant-numeric: tabular-nums }

.transport { display: flex; align-items: center; gap: 4px; margin-left: auto }
.play { min-width: 5.6rem }
