.floor-range { display: grid; gap: 0.5rem; }
output { font-weight: 600; }
.releases { padding: 0; list-style: none; font-variant-numeric: tabular-nums; }

.releases li {
  display: grid;
  grid-template-columns: minmax(0, 1fr) auto;
  align-items: center;
  column-gap: 0.25rem;
  margin: 0;
  padding: 0.45rem 0;
  border-top: 1px solid var(--border);
}

.releases strong { margin-inline-end: 0.25rem; font-weight: 600; }
.releases small { color: var(--muted-foreground); }
.releases .row { grid-area: 1 / 2; --gap: 0.15rem; }
.releases li > small { grid-column: 1 / -1; }
