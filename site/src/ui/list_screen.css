main { min-width: 0; }
.listing { display: flex; flex-direction: column; gap: 0.9rem; padding: var(--page-padding); }
.row-link { display: inline-flex; gap: 0.6rem; align-items: center; color: inherit; font-weight: 500; text-decoration: none; }

aside { display: flex; flex-direction: column; gap: 1.1rem; padding: var(--page-padding) 1.4rem 0; background: var(--card); overflow-wrap: anywhere; }
aside > header { display: flex; gap: 1rem; align-items: center; justify-content: space-between; }
h2 { margin: 0; outline: none; font-family: var(--font-heading); font-size: 1.35rem; }
footer { position: sticky; bottom: 0; margin-top: auto; padding-block: 0.9rem; border-top: 1px solid var(--border); background: var(--card); }

@media screen {
  main { height: calc(100dvh - var(--look-bars)); }
  aside { height: 100%; overflow-y: auto; }
}

/* There's no room for two panes, so the details cover the list. */
@media screen and (max-width: 60rem) {
  aside { position: fixed; inset: 0; z-index: 100; }
  main:has(aside) .listing { visibility: hidden; }
}
