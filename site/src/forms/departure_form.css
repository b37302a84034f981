h3 { margin: 0 0 0.25rem; }
ul { margin: 0; padding: 0; list-style: none; }
li { display: flex; flex-wrap: wrap; gap: 0 1rem; justify-content: space-between; margin: 0; padding-block: 0.4rem; border-top: 1px solid var(--border); }
small { color: var(--muted-foreground); }
