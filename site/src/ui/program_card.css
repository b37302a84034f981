section { --gap: 0.6rem; }
h2 { margin: 0; font-family: var(--font-heading); font-size: 1.35rem; overflow-wrap: anywhere; }

.shortage { display: grid; grid-template-columns: 1fr auto; gap: 1rem; align-items: center; padding: 0.6rem 0.9rem; border-radius: var(--radius); background: color-mix(in srgb, var(--uncovered) 8%, var(--card)); overflow-wrap: anywhere; }
.shortage p { display: flex; flex-wrap: wrap; gap: 0 0.75rem; margin: 0; font-size: 0.8rem; }
.shortage :global(a) { color: inherit; }
.shortage button:not(:hover) { background: var(--card); }
