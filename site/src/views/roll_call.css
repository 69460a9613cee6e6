/* While it's below the window, it needn't be laid out for every frame that's played. */
section { content-visibility: auto; contain-intrinsic-height: auto 30rem; }

.roll-call { display: block; columns: 17rem; column-gap: 2rem; }

.roll-call div {
  display: flex;
  flex-wrap: wrap;
  gap: 0 0.4rem;
  break-inside: avoid;
  margin-bottom: 0.9rem;
  padding-inline-start: 0.75rem;
  border-inline-start: 3px solid;
}

dt { width: 100%; color: var(--ink); font-weight: 600; }
dd { margin: 0; color: var(--muted-foreground); overflow-wrap: anywhere; }
dd:not(:last-child)::after { content: " ·"; }
