article {
  padding: 10px 12px;
  border-radius: 8px;
  background: var(--well);
}

h3 { display: inline; margin: 0 12px 0 0; font-size: 0.9rem }

/* The story keeps its height, so that the cards hold still from tick to tick. */
.story { margin-bottom: 6px; overflow-wrap: anywhere }
.event { display: inline; font-size: 0.9rem }

@media (max-width: 1250px) { .story { min-height: 2lh } }
@media (max-width: 520px) { .story { min-height: 3lh } }

.history { display: grid; grid-template-columns: fit-content(40%) minmax(0, 1fr) }
.row-names, .rows { display: grid; align-content: start; gap: 3px }
.rows { flex: none }
.row-names { min-width: 40px; padding: 20px 6px 0 0; line-height: 30px }

.row-names span { overflow: hidden; text-overflow: ellipsis; white-space: nowrap }

.waiting { display: flex; justify-content: space-between; gap: 0 12px; margin-top: 4px; overflow-wrap: anywhere }
.held-up { color: var(--over); font-weight: 600 }
.confirmation { text-align: right }

/* Where the two don't fit on a line, the first keeps its own, even while it's empty. */
@media (max-width: 700px) {
  .waiting { flex-direction: column }
  .held-up { min-height: 1lh; text-align: right }
}

/* Reversing the row makes it start out scrolled to the latest tick. */
.scroller {
  display: flex;
  flex-direction: row-reverse;
  overflow-x: auto;
  scrollbar-color: var(--line) transparent;
  scrollbar-width: thin;
  mask-image: linear-gradient(to right, transparent, #000 20px);
}

/* The mask would hide an outline that's outside the scroller. */
.scroller:focus-visible { outline-offset: -2px }

/* Every slot is as wide as the card's widest, so that its rows line up. */
.slots {
  display: grid;
  grid-auto-flow: column;
  grid-auto-columns: minmax(42px, 1fr);
  gap: 3px;
  font: 11.5px var(--mono);
  text-align: center;
  white-space: nowrap;
}

.numbers { height: 17px }
.slots > span { padding-inline: 2px }

.numbers span { border-bottom: 2px solid transparent; color: var(--muted-foreground); font-size: 10px }
.numbers .replayed { border-color: currentColor; color: #ff6f7d }
.numbers span:last-child { color: var(--accent-blue); font-weight: 700 }

.slot { display: flex; flex-direction: column; justify-content: center; height: 30px; border-radius: 4px }
.slot s { opacity: 0.8; font-size: 9px }
