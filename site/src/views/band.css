.band { position: absolute; min-width: 2px; pointer-events: none }
