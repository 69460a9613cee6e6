.spell {
  display: grid;
  grid-template-columns: repeat(2, minmax(0, 1fr)) auto;
  align-items: end;
  gap: 0.5rem;
}

.erase { margin-inline-end: auto; }

/* Side by side, a phone would cut the dates short. */
@media (max-width: 480px) {
  .spell { grid-template-columns: minmax(0, 1fr) auto; }
  .spell > :global(.date-entry) { grid-column: 1; }
}
