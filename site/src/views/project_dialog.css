p { margin: 0; }
.stack { --gap: 0.75rem; }
.empty { padding: 1.25rem; }
.guide { display: grid; grid-template-columns: auto 1fr; gap: 0.2rem 1rem; margin: 0; }
.guide > * { margin: 0; font-size: 0.8125rem; }
