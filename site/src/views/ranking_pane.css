.feature { display: flex; align-items: center; justify-content: space-between; gap: 0.75rem; }
.feature strong { font-weight: 600; }
.feature small { display: block; color: var(--muted-foreground); font-weight: 400; }
.feature input { flex: none; }
