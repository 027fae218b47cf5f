.receipt {
  display: block;
  padding: 0.4rem 0.85rem;
  border: 1px solid var(--border);
  border-radius: var(--radius);
  background: var(--card);
  font-variant-numeric: tabular-nums;
}

.receipt > div {
  display: flex;
  align-items: baseline;
  justify-content: space-between;
  gap: 0.75rem;
  padding: 0.3rem 0;
}

dt { font-size: inherit; font-weight: 400; color: inherit; overflow-wrap: anywhere; }
dt small { display: inline-block; margin-inline-start: 0.2rem; color: var(--muted-foreground); font-weight: 400; }
dd { margin: 0; white-space: nowrap; }
.sum { margin-top: 0.3rem; border-top: 3px double var(--input); }
.sum :is(dt, dd) { font-weight: 600; }
.sum dd { font-size: 1.25rem; }

.hold { display: grid; gap: 0.5rem; margin: 0.25rem 0; }
.hold > small { min-height: 2lh; margin: 0; }
.hold > button { justify-self: start; }
.buttons { display: flex; flex-wrap: wrap; gap: 0.5rem; }
.buttons button { flex: 1 1 auto; }

.feature-fields {
  display: grid;
  grid-template-columns: repeat(2, minmax(0, 1fr));
  align-items: start;
  gap: 0.6rem;
  padding-block: 0.5rem;
}
