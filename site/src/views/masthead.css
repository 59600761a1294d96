header { display: flex; flex-wrap: wrap; align-items: center; gap: 10px 12px }

.logo { width: 40px; fill: none; stroke-width: 3.5; stroke-linecap: round }
.title { flex: 1 1 16rem }
h1 { margin: 0; font-size: 1.2rem; line-height: 1.2 }

.totals {
  display: flex;
  flex-wrap: wrap;
  gap: 2px 16px;
  margin: 0;
  padding: 0;
  list-style: none;
  color: var(--muted-foreground);
}

.totals li { margin: 0; overflow-wrap: anywhere }
.totals b { color: var(--foreground) }

.match-title { max-width: 14rem; overflow: hidden; text-overflow: ellipsis }
