main {
  display: grid;
  grid-template-columns: minmax(0, 1fr);
  gap: 12px;
  max-width: 1800px;
  margin-inline: auto;
  padding: 14px clamp(8px, 1.5vw, 24px) 32px;
  background: none;
}
