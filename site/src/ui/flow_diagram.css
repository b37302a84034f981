.per-machine { --tone: var(--per-machine); }
.per-person { --tone: var(--per-person); }
.uncovered { --tone: var(--uncovered); }

ul { position: relative; margin: 0; padding: 0; list-style: none; }
li { margin: 0; }

.headings, .diagram { display: grid; grid-template-columns: min(14rem, 52%) minmax(0, 1fr) min(7.5rem, 27%); }
.headings { color: var(--muted-foreground); font-size: 0.72rem; letter-spacing: 0.06em; text-transform: uppercase; }
.headings :first-child { text-align: end; }
.headings :last-child { grid-column: 3; }

/* A row is only as tall as its bar, which is its border, and its label spills out evenly. */
.diagram li { position: absolute; inset-inline: 0; display: flex; align-items: center; min-height: 2px; }
.diagram li > div { display: grid; min-width: 0; line-height: 1.25; }
.diagram li > div > :first-child { overflow: hidden; text-overflow: ellipsis; white-space: nowrap; }
.sources li { justify-content: end; padding-inline-end: 0.7rem; border-inline-end: 7px solid var(--tone); text-align: end; }
.targets li { padding-inline-start: 0.7rem; border-inline-start: 7px solid var(--foreground); }
.uncovered strong { color: var(--uncovered); }
strong :global(a:not(:hover)) { color: inherit; text-decoration: none; }
small { color: var(--muted-foreground); }

svg { width: 100%; height: 100%; }
path { fill: var(--tone); opacity: 0.38; }
path:hover { opacity: 0.65; }
path.faded { opacity: 0.08; }

@media (prefers-reduced-motion: no-preference) {
  path { transition: opacity 150ms, d 400ms; }
  .diagram li { transition: top 400ms, height 400ms; }
}

.legend { display: flex; flex-wrap: wrap; gap: 0.25rem 1.25rem; justify-content: center; color: var(--muted-foreground); font-size: 0.8rem; }
.legend li::before { content: ""; display: inline-block; width: 0.6rem; height: 0.6rem; margin-inline-end: 0.4rem; border-radius: 2px; background: var(--tone); }
