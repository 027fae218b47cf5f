h2 { padding-top: 0.25rem; }
.count { color: var(--destructive); }
.causes, .flags { padding: 0; list-style: none; }
.causes, .flags { margin-inline: -0.5rem; }
li { margin: 0; border-radius: var(--radius); }
.chosen { background: var(--selected); }

.cause,
.flag {
  display: grid;
  grid-template-columns: minmax(0, 1fr) auto;
  justify-content: stretch;
  gap: 0.2rem 0.75rem;
  width: 100%;
  padding: 0.45rem 0.5rem;
  border-radius: var(--radius);
  font-variant-numeric: tabular-nums;
  font-weight: 400;
  text-align: start;
  white-space: normal;
}

.cause[aria-pressed] { background: none; }
.cause:hover, .flag:hover { background: var(--selected); }

.cause i {
  grid-column: 1 / -1;
  min-width: 4px;
  height: 4px;
  border-radius: 2px;
  background: var(--flag);
}

.remedy { display: grid; gap: 0.5rem; padding: 0.2rem 0.5rem 0.6rem; font-size: 0.8125rem; }
.flags li { border-top: 1px solid var(--border); border-radius: 0; }
.flag small { grid-column: 1 / -1; color: var(--muted-foreground); }
.shortfall { color: var(--destructive); }

.all-clear { display: grid; justify-items: center; gap: 0.6rem; padding: 3rem 1rem; text-align: center; }
.all-clear :global(svg) { width: 2.5rem; height: 2.5rem; color: var(--success); }
