textarea { field-sizing: fixed; width: 100%; height: 9rem; }
.problems, .rejoiners { margin: 0; padding-inline-start: 1.1rem; overflow-wrap: anywhere; }
.rejoiners { max-height: 9rem; overflow-y: auto; border-block: 1px solid var(--border); }
p { margin: 0; overflow-wrap: anywhere; }
.import { width: min(38rem, 100vw - 2rem); max-width: none; }
