figure { display: grid; grid-template-columns: minmax(0, 1fr); gap: 0.25rem; margin: 0; }
figcaption { color: var(--muted-foreground); font-size: 0.9rem; text-align: center; }

canvas { display: block; width: 100%; height: clamp(420px, 100svh - 255px, 720px); cursor: pointer; }

.stops { display: grid; grid-template-columns: repeat(3, minmax(0, 1fr)); gap: 0.3rem 0.5rem; }
.stops button { height: auto; padding: 0.4rem; line-height: 1.2; white-space: normal; }
.stops button[aria-pressed="true"] { background: var(--primary); color: var(--deep); }

/* The slider's stops are under the middles of the buttons. */
.stops input { grid-column: 1 / -1; justify-self: center; width: calc(66.7% + 20px); }
