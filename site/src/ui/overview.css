.overview { display: grid; gap: 1.5rem; align-content: start; width: 100%; max-width: 80rem; margin-inline: auto; padding: var(--page-padding); }
header { display: flex; flex-wrap: wrap; gap: 1rem 2rem; align-items: end; justify-content: space-between; }
h1 { font-size: clamp(1.6rem, 3vw, 2.1rem); }
h1 em { color: var(--uncovered); font-style: normal; }

.figures { display: flex; gap: 1.75rem; margin: 0; }
.figures dt { color: var(--muted-foreground); font-size: 0.8rem; white-space: nowrap; }
.figures dd { margin: 0; font-size: 1.5rem; font-weight: 600; font-variant-numeric: tabular-nums; }

.programs { display: grid; grid-template-columns: 15.5rem minmax(0, 1fr); gap: 1.25rem; align-items: start; }
nav { display: grid; gap: 0.4rem; }
.program { display: grid; grid-template-columns: 1fr auto; gap: 0.45rem; align-items: center; padding: 0.75rem 0.9rem; border: 1px solid transparent; border-radius: var(--radius); color: inherit; text-decoration: none; overflow-wrap: anywhere; }
.program:hover { background: var(--muted); }
.program[aria-current] { border-color: var(--primary); background: var(--card); }
.program :global(.meter), .program small { grid-column: 1 / -1; color: var(--muted-foreground); }

@media (max-width: 65rem) {
  .programs { grid-template-columns: minmax(0, 1fr); }
  nav { grid-auto-columns: 13.5rem; grid-auto-flow: column; overflow-x: auto; }
}
