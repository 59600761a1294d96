#elapsed { flex: 1 0 9rem }
header { font-variant-numeric: tabular-nums }

.transport { display: flex; align-items: center; gap: 4px }
.play { min-width: 5.6rem }
