.stage { position: relative; }

canvas {
  display: block;
  width: 100%;
  height: clamp(440px, 100svh - 250px, 760px);
}

canvas.pointing { cursor: pointer; }

.caption {
  position: absolute;
  inset: 1.1rem var(--margin) auto;
  display: grid;
  gap: 0.1rem;
  pointer-events: none;
  text-shadow: 0 1px 8px rgb(10 34 44 / 0.6);
}

.caption p { color: var(--ink); margin: 0; }
.caption h2 { font-size: clamp(1.5rem, 3.2vw, 2.4rem); line-height: 1.15; }

.club-name {
  font-size: 0.78rem;
  letter-spacing: 0.12em;
  overflow: hidden;
  text-overflow: ellipsis;
  white-space: nowrap;
}

.caption .occasion {
  justify-self: start;
  margin-top: 0.4rem;
  padding: 0.2rem 0.8rem;
  border-radius: 1rem;
  background: var(--founders);
  color: var(--deep);
  font-weight: 600;
  text-shadow: none;
}

.tools {
  position: absolute;
  inset: 1.1rem var(--margin) auto auto;
  display: flex;
  gap: 0.5rem;
}

.tools :global(input) { flex: 1; width: 11rem; min-width: 0; }

.aside {
  position: absolute;
  inset: auto auto 1.2rem var(--margin);
  max-width: 19rem;
  font-size: 0.9rem;
  pointer-events: none;
}

.aside p { margin: 0; }
.aside button { pointer-events: auto; }

.name-tag {
  display: flex;
  justify-content: space-between;
  gap: 0.5rem;
  padding: 0.5rem 0.8rem;
  border: 1px solid var(--border);
  border-radius: 10px;
  background: var(--card);
  overflow-wrap: anywhere;
}

/* On a narrow screen there's no spare water to write on, so these go under the picture. */
@media (max-width: 760px) {
  .stage { display: grid; grid-template-columns: minmax(0, 1fr); }
  canvas { height: 420px; }
  .tools, .aside { position: static; max-width: none; margin: 0 var(--margin) 0.9rem; }
  .tools { order: 1; }
  .aside { min-height: 4.2rem; }
}
