article {
  padding: 10px 12px;
  border-radius: 8px;
  background: var(--well);
}

h3 { display: inline; margin: 0 12px 0 0; font-size: 0.9rem }

/* The story keeps its height, so that the cards hold still from tick to tick. */
.story { margin-bottom: 6px; overflow-wrap: anywhere }
.event { display: inline; font-size: 0.9rem }

@media (max-width: 1250px) { .story { min-height: 2lh } }
@media (max-width: 520px) { .story { min-height: 3lh } }

.buffer {
  display: grid;
  grid-template-columns: 40px minmax(0, 1fr);
  align-items: center;
  align-content: start;
  gap: 3px;
}

.sender { grid-column: 1 }
.sender, .slot > * { max-width: 100%; overflow: hidden; text-overflow: ellipsis; white-space: nowrap }
.confirmation { grid-column: 1 / -1; text-align: right }

.slots {
  display: flex;
  grid-column: 2;
  justify-content: flex-end;
  gap: 3px;
  overflow: hidden;
  font: 11.5px var(--mono);
  text-align: center;
  mask-image: linear-gradient(to right, transparent, #000 28px);
}

.slots > span { flex: none; width: 42px; overflow: hidden }

.numbers span { border-bottom: 2px solid transparent; color: var(--muted-foreground); font-size: 10px }
.numbers .replayed { border-color: currentColor; color: #ff6f7d }
.numbers span:last-child { color: var(--accent-blue); font-weight: 700 }

.slot { display: flex; flex-direction: column; justify-content: center; height: 30px; border-radius: 4px }
.slot s { opacity: 0.8; font-size: 9px }
