.top { display: flex; align-items: center; gap: 0.6rem; padding: 0.5rem 1rem; }
.top > :global(svg) { flex: none; width: 1.35rem; height: 1.35rem; color: var(--primary-text); }
.top .row { --gap: 0.25rem; flex: none; flex-wrap: nowrap; margin-inline-start: auto; }
hgroup { display: flex; flex-wrap: wrap; align-items: baseline; gap: 0 0.75rem; min-width: 0; }

h1 {
  margin: 0;
  font: 700 1.2rem/1.15 "Iowan Old Style", "Palatino Linotype", Palatino, Georgia, serif;
}

hgroup p { margin: 0; color: var(--muted-foreground); overflow-wrap: anywhere; }

.banner { margin: 0; border-radius: 0; }

@media (width < 44rem) {
  h1 { font-size: 1rem; }
  .top > :global(svg) { display: none; }
  .top .row { --gap: 0; }
}
