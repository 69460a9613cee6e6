.member-form {
  max-width: none;
  padding: 1rem;
  border-radius: 10px;
  background: var(--card);
}

.fields {
  display: grid;
  grid-template-columns: minmax(0, 1fr) repeat(2, 12rem) 10.5rem;
  align-items: end;
  gap: 0.75rem;
}

@media (max-width: 760px) {
  .fields { grid-template-columns: repeat(2, minmax(0, 1fr)); }
  .name, button { grid-column: 1 / -1; }
}
