.cells { stroke: currentColor }

text { fill: #fff; font: 11px var(--mono); text-anchor: middle }
.guess { opacity: 0.8; font-size: 9.5px; text-decoration: line-through }
