table { width: 100%; border-collapse: collapse; font-size: 0.8125rem; font-variant-numeric: tabular-nums; }
th, td { height: auto; padding: 0.28rem 0.4rem; border: 0; font-size: inherit; }
th { font-weight: 400; color: inherit; white-space: normal; overflow-wrap: anywhere; }
td, thead th { text-align: end; white-space: nowrap; }
thead button { font-size: 1rem; font-weight: 600; }
thead small { display: block; color: var(--muted-foreground); }
tr { border: 0; }
tbody { border-top: 1px solid var(--border); }
tfoot { border-top: 3px double var(--input); }
tfoot :is(th, td) { font-size: 1rem; font-weight: 600; }
.features { color: var(--muted-foreground); }
.ahead { font-weight: 700; color: var(--success); }
.blamed > * { background: var(--destructive-soft); font-weight: 600; color: var(--destructive); }
