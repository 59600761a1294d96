.log-dialog {
  --code-min-height: 14rem;
  --code-max-height: 42vh;
  width: min(48rem, 94vw);
  max-width: none;
}

p, ul, li { margin: 0 }
.long-log {
  display: grid;
  place-content: center;
  justify-items: center;
  gap: 8px;
  min-height: var(--code-min-height);
  padding: 12px;
  border: 1px solid var(--line);
  border-radius: 8px;
  background: var(--well);
  text-align: center;
}

.alert { overflow-wrap: anywhere }
