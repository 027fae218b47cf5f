.clauses { display: grid; gap: 0.5rem; padding: 0.6rem 0.75rem 1rem; }

.intro {
  display: flex;
  align-items: center;
  justify-content: space-between;
  gap: 0.75rem;
}

.intro p { margin: 0; font-size: 0.8125rem; }
.intro :global(button) { flex: none; }

.clause {
  display: grid;
  flex: 1;
  grid-template-columns: minmax(0, 1fr) auto;
  align-items: center;
  gap: 0 0.6rem;
  min-width: 0;
}

.heading {
  display: grid;
  grid-template-columns: minmax(0, 1fr) auto;
  align-items: baseline;
  gap: 0.1rem 0.5rem;
  padding: 0.15rem 0;
  text-align: start;
  white-space: normal;
}

.heading strong { font-weight: 600; overflow-wrap: anywhere; }
.heading:hover strong { color: var(--primary-text); }
.heading small { color: var(--muted-foreground); font-weight: 400; }
.effect { font-weight: 600; font-variant-numeric: tabular-nums; text-align: end; }
.off :is(strong, .effect) { color: var(--muted-foreground); text-decoration: line-through; }
.badge { justify-self: end; }
