.summary {
  display: flex;
  flex-wrap: wrap;
  align-items: start;
  gap: 0.75rem 2.5rem;
  padding: 0.65rem 1rem 0.75rem;
  border-top: 1px solid var(--border);
  background: var(--card);
}

.inputs {
  display: grid;
  grid-template-columns: minmax(0, 1fr) 7.5rem;
  align-items: start;
  gap: 0.75rem;
  width: min(100%, 21rem);
}

.inputs :global(input) { font-weight: 600; }

/* The last column has room for any of its notes on one line, so the panes below never move. */
dl {
  display: grid;
  flex: 1 1 42rem;
  grid-template-columns: minmax(11rem, 0.8fr) 1.2fr minmax(16.5rem, 1.5fr);
  gap: 0.6rem 1.5rem;
  margin: 0;
}

dt, dd { margin: 0; font-size: 0.8125rem; font-weight: 400; color: var(--muted-foreground); }

dt + dd {
  font-size: 1.55rem;
  font-weight: 600;
  font-variant-numeric: tabular-nums;
  line-height: 1.2;
  color: var(--foreground);
}

.out-of-reach dd { color: var(--destructive); }

/* It floats, since it can appear in the middle of a click, as the target loses the focus. */
.limit {
  position: fixed;
  inset: auto 1rem 0.5rem;
  z-index: 5;
  width: fit-content;
  margin: 0 auto;
  border: 1px solid var(--warning-mark);
  pointer-events: none;
}

@media (width < 44rem) {
  .inputs { width: 100%; }
  dl { grid-template-columns: minmax(0, 1fr); gap: 0.4rem; }
  #gap dd:last-child { min-height: 2lh; }
  dl > div { display: grid; grid-template-columns: minmax(0, 1fr) auto; column-gap: 0.75rem; }
  dt { color: var(--foreground); }
  dt + dd { grid-area: 1 / 2 / span 2; align-self: center; font-size: 1.25rem; }
}
