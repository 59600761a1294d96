main {
  display: grid;
  grid-template-columns: minmax(0, 1fr);
  gap: 12px;
  max-width: 1800px;
  margin-inline: auto;
  padding: 14px clamp(8px, 1.5vw, 24px) 32px;
  background: none;
}

.workbench, aside { display: grid; grid-template-columns: minmax(0, 1fr); align-items: start; gap: 12px }

@media (min-width: 1050px) {
  .workbench { grid-template: auto 1fr / minmax(0, 1fr) 410px }
  aside { position: sticky; top: 12px; grid-area: 1 / 2 / span 2 }

  /* If it stuck while taller than the window, the links would stay out of reach below it. */
  aside { max-height: calc(100dvh - 24px); overflow-y: auto; scrollbar-width: thin }
}
