.stage { position: relative; }

canvas {
  display: block;
  width: 100%;
  height: clamp(440px, 100svh - 250px, 760px);
}

.caption {
  position: absolute;
  inset: 1.1rem var(--margin) auto;
  display: grid;
  gap: 0.1rem;
  pointer-events: none;
  text-shadow: 0 1px 8px rgb(10 34 44 / 0.6);
}

.caption p { color: var(--ink); margin: 0; }
.caption h2 { font-size: clamp(1.5rem, 3.2vw, 2.4rem); line-height: 1.15; }

.club-name {
  font-size: 0.78rem;
  letter-spacing: 0.12em;
  overflow: hidden;
  text-overflow: ellipsis;
  white-space: nowrap;
}

.caption .occasion {
  justify-self: start;
  margin-top: 0.4rem;
  padding: 0.2rem 0.8rem;
  border-radius: 1rem;
  background: var(--founders);
  color: var(--deep);
  font-weight: 600;
  text-shadow: none;
}
