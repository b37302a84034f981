@import "stet/look";

@palette { color: #0f766e; gray: warm }

:root {
  --font-heading: "Iowan Old Style", Charter, "Bitstream Charter", Cambria, Georgia, serif;
  --page-padding: clamp(1rem, 2.5vw, 2rem);
  --per-machine: light-dark(#0f8a7e, #3cc4b3);
  --per-person: light-dark(#5b5bd6, #9d9df5);
  --uncovered: light-dark(#c9372c, #ff8577);
}

.shell > header nav .badge { background: var(--uncovered); color: var(--card); }

/* Names and their values, in two columns. */
.facts { display: grid; grid-template-columns: 6rem 1fr; align-items: baseline; gap: 0.35rem 1rem; margin: 0; }
.facts dt { color: var(--muted-foreground); font-weight: normal; }
.facts :is(dt, dd) { margin: 0; white-space: pre-line; }

/* In their usual corner, toasts would cover the detail pane's buttons. */
@media (min-width: 60rem) {
  .toasts { --toasts-inset: auto auto 1rem 16.5rem; }
}

dialog:has(form) { width: 34rem; }
