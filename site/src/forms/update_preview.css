.notes { display: grid; gap: 0.35rem; margin: 0; padding: 0; list-style: none; }
.notes :global(li) { max-height: 6rem; margin: 0; overflow: auto; overflow-wrap: anywhere; }
.differences { border-top: 1px solid var(--border); }
.differences > p { margin: 0; padding-block: 0.625rem; border-bottom: 1px solid var(--border); }
.rows { max-height: min(20rem, 50dvh); }

/* On a phone the columns narrow, since only two cards would show at a time. */
.rows :global(table) { min-width: 0 !important; }
.rows :global(:is(td, th).wrap) { padding-block: 0.35rem; overflow-wrap: anywhere; }

section { display: grid; grid-template-columns: minmax(0, 1fr); gap: 0.5rem; }
section > :is(h3, p) { margin: 0; }
