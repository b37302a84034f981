.sample { margin: 0; padding: 0.4rem 0.8rem; border: 1px dashed var(--border); border-radius: var(--radius); color: var(--muted-foreground); }
