.segmented { display: grid; grid-auto-columns: 1fr; grid-auto-flow: column; width: 100%; }
.floor-range { display: grid; gap: 0.15rem; }
.floor-range output { font-size: 0.8125rem; font-weight: 600; }

.choices {
  display: grid;
  grid-template-columns: 3.6rem minmax(0, 1fr);
  align-items: baseline;
  font-size: 0.8125rem;
}

.choices > span { color: var(--muted-foreground); }
.choices > div { display: flex; flex-wrap: wrap; gap: 0.25rem; }

.choices button {
  min-height: 1.6rem;
  padding: 0 0.55rem;
  border-color: var(--border);
  border-radius: 1rem;
  font-size: 0.78rem;
  font-weight: 400;
}

.choices button[aria-pressed="true"] {
  border-color: transparent;
  background: var(--primary);
  color: var(--primary-foreground);
}

.reach { padding: 0.5rem 0.65rem; border-radius: var(--radius); background: var(--selected); }
button.danger { justify-self: start; }
