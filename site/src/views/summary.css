.summary {
  display: flex;
  flex-wrap: wrap;
  align-items: start;
  gap: 0.75rem 1.5rem;
  padding: 0.65rem 1rem 0.75rem;
  border-top: 1px solid var(--border);
  background: var(--card);
}

.inputs {
  display: grid;
  grid-template-columns: minmax(0, 1fr) 7.5rem 10rem;
  align-items: start;
  gap: 0.75rem;
  width: min(100%, 29.5rem);
}

/* The note always has room for two lines, so that nothing moves as it changes. */
.cuts { display: grid; gap: 0.25rem; padding-inline-start: 0.25rem; }
.cuts small { min-height: 2lh; font-size: 0.8125rem; line-height: 1.3; color: var(--muted-foreground); }

.inputs :global(input) { font-weight: 600; }

/* The last column has room for any of its notes on one line, so the panes below never move. */
dl {
  display: grid;
  flex: 1 1 42rem;
  grid-template-columns: minmax(11rem, 0.8fr) 1.4fr minmax(16.5rem, 1.5fr);
  gap: 0.6rem 1.5rem;
  margin: 0;
}

dt, dd { margin: 0; font-size: 0.8125rem; font-weight: 400; color: var(--muted-foreground); }

dt + dd {
  font-size: 1.55rem;
  font-weight: 600;
  font-variant-numeric: tabular-nums;
  line-height: 1.2;
  color: var(--foreground);
}

.out-of-reach dd { color: var(--destructive); }

/* It floats, since it can appear in the middle of a click, as the target loses the focus. */
.limit {
  position: fixed;
  inset: auto 1rem 0.5rem;
  z-index: 5;
  width: fit-content;
  margin: 0 auto;
  border: 1px solid var(--warning-mark);
  pointer-events: none;
}

@media (width < 44rem) {
  .inputs { grid-template-columns: minmax(0, 1fr) 7.5rem; width: 100%; }
  .cuts { grid-column: 1 / -1; grid-template-columns: auto minmax(0, 1fr); align-items: center; gap: 0.75rem; padding: 0; }
  .cuts small { display: grid; align-items: center; text-align: end; }
  dl { grid-template-columns: minmax(0, 1fr); gap: 0.4rem; }
  #gap dd:last-child { min-height: 2lh; }
  dl > div { display: grid; grid-template-columns: minmax(0, 1fr) auto; column-gap: 0.75rem; }
  dt { color: var(--foreground); }
  dt + dd { grid-area: 1 / 2 / span 2; align-self: center; font-size: 1.25rem; }
}
