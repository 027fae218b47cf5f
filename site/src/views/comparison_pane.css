b { font-weight: 600; }
.link { font-size: inherit; }

/* Five columns have to fit a side pane, or a phone. */
.comparison :global(:is(th, td)) { padding-inline: 0.25rem; font-size: 0.75rem; }
