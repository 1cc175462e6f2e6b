.chart {
  display: grid;
  grid-template-columns: auto minmax(0, 1fr) auto auto;
  gap: 0.5rem 0.75rem;
  padding: 0;
  font-variant-numeric: tabular-nums;
}

li { display: grid; grid-column: 1 / -1; grid-template-columns: subgrid; align-items: center; margin: 0; white-space: nowrap }
strong { text-align: right }
small { color: var(--muted-foreground) }

.track { position: relative; height: 1.125rem; background: #f2f2f2 }
.fill { height: 100%; background: #000 }
.due { position: absolute; inset-block: -3px; width: 3px; translate: -50%; background: var(--primary-text) }
