.date-entry { position: relative; }
label input { width: 100%; min-width: 0; padding-inline-end: 2.2rem; }

/* The browser's own date field lies unseen over the icon, and opens its calendar. */
.calendar {
  position: absolute;
  inset-block-end: 0;
  inset-inline-end: 0;
  display: grid;
  place-items: center;
  width: 2.2rem;
  height: 2rem;
}

.calendar input {
  position: absolute;
  inset: 0;
  width: 100%;
  min-width: 0;
  height: 100%;
  padding: 0;
  opacity: 0;
  cursor: pointer;
}

.date-hints { margin: 0; font-size: 0.9rem; }
strong { color: var(--ink); }
