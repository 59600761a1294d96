.strips { --strip-height: 24px; display: grid; grid-template-columns: 52px minmax(0, 1fr) }

.names, #heat { display: grid; align-content: start; gap: 3px }
.names span { overflow: hidden; line-height: var(--strip-height); text-overflow: ellipsis; white-space: nowrap }

.strip {
  width: 100%;
  height: var(--strip-height);
  border-radius: 3px;
  background: var(--well);
  shape-rendering: crispEdges;
}

.strip rect { fill: currentColor }
.heat-0 { color: var(--well) }
.heat-1 { color: #221838 }
.heat-2 { color: #43205a }
.heat-3 { color: #862a6e }
.heat-4 { color: #d1435e }
.heat-5 { color: #f5704f }
.heat-6 { color: #fcab5c }
.heat-7 { color: #fde9a0 }

.key { display: flex; align-items: center; margin-left: auto }
.key span { padding-inline: 6px }
.key i { width: 14px; height: 10px; background: currentColor }
