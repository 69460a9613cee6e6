.milestones {
  display: grid;
  grid-template-columns: repeat(4, minmax(0, 1fr));
  gap: 0.75rem;
  margin: 1rem var(--margin);
  padding: 0;
  list-style: none;
}

li { display: grid; margin: 0; }

button {
  display: grid;
  place-content: start;
  gap: 0.1rem;
  padding: 0.7rem 0.9rem;
  border: 1px solid var(--border);
  border-radius: 10px;
  font-size: 0.9rem;
  text-align: start;
  overflow-wrap: anywhere;
}

button:hover:enabled { background: var(--card); }
button:disabled { border-style: dashed; opacity: 1; }
button[aria-current="date"] { background: var(--card); border-color: var(--primary); }

.moon { margin-inline-end: 0.5rem; }
.when { font: 1.35rem / 1.3 var(--font-heading); }

@media (max-width: 900px) {
  .milestones { grid-template-columns: repeat(2, minmax(0, 1fr)); }
  .when { font-size: 1.1rem; }
}
