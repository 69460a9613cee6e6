textarea { field-sizing: fixed; width: 100%; height: 9rem; }
.problems { margin: 0; padding-inline-start: 1.1rem; overflow-wrap: anywhere; }
