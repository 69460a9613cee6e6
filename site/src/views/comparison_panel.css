.panel { display: grid; align-content: start; gap: 0.9rem; }

.group {
  display: grid;
  gap: 0.5rem;
  padding: 0.9rem 1rem;
  border-top: 3px solid var(--side);
  border-radius: 3px 3px 10px 10px;
  background: var(--card);
}

/* These are the `sides` of picture/inks.stet. */
.side-0 { --side: #ffd166; }
.side-1 { --side: #7fd8ff; }

strong { color: var(--side); font: 2rem / 1.1 var(--font-heading); }
