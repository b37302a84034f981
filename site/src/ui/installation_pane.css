.verdict { --tone: var(--per-machine); display: grid; grid-template-columns: auto 1fr; gap: 0.2rem 0.6rem; align-items: center; padding: 0.9rem 1rem; border-radius: var(--radius); background: color-mix(in srgb, var(--tone) 11%, var(--card)); }
.verdict.uncovered { --tone: var(--uncovered); }
.verdict :global(svg) { width: 1.3rem; height: 1.3rem; color: var(--tone); }
.verdict p { grid-column: 2; margin: 0; }
