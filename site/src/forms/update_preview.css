.notes { display: grid; gap: 0.35rem; margin: 0; padding: 0; list-style: none; }
.notes :global(li) { max-height: 6rem; margin: 0; overflow: auto; overflow-wrap: anywhere; }
.differences { border-top: 1px solid var(--border); }
.differences > p { margin: 0; padding-block: 0.625rem; border-bottom: 1px solid var(--border); }
.rows { max-height: 16rem; }
section { display: grid; grid-template-columns: minmax(0, 1fr); gap: 0.5rem; }
section > :is(h3, p) { margin: 0; }
