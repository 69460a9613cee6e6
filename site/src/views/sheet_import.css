textarea { field-sizing: fixed; width: 100%; height: 9rem; }
.problems { margin: 0; padding-inline-start: 1.1rem; overflow-wrap: anywhere; }
.import { width: min(38rem, 100vw - 2rem); max-width: none; }
