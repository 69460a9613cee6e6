.spell {
  display: grid;
  grid-template-columns: repeat(2, minmax(0, 1fr)) auto;
  align-items: end;
  gap: 0.5rem;
}

.erase { margin-inline-end: auto; }
