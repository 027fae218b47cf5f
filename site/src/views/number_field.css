.number-field { position: relative; }
input { width: 100%; min-width: 0; }

/* It appears as the field loses the focus. If it took up room, it would move whatever was being
   clicked. */
small {
  position: absolute;
  inset: calc(100% + 0.25rem) 0 auto;
  z-index: 5;
  padding: 0.4rem 0.6rem;
  border: 1px solid var(--destructive);
  border-radius: var(--radius);
  background: var(--destructive-soft);
  color: var(--destructive);
  overflow-wrap: anywhere;
  pointer-events: none;
}
