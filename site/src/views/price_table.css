.price-table {
  display: grid;
  grid-template-columns: minmax(0, 1fr);
  align-content: start;
  gap: 0.75rem;
  padding: 0.75rem 1rem;
}

b { font-weight: 600; }
p { margin: 0; text-align: end; }
