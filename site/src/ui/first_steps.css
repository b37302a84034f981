ol { display: grid; gap: 1.25rem; margin: 0; padding: 1.5rem; list-style: none; counter-reset: step; }
li { display: flex; flex-wrap: wrap; gap: 0.5rem 1rem; align-items: center; margin: 0; counter-increment: step; }
li > div { flex: 1 1 14rem; }
li::before { content: counter(step); display: grid; place-items: center; width: 2rem; height: 2rem; border-radius: 50%; background: var(--muted); font-weight: 600; }
li.done::before { background: var(--primary); color: var(--primary-foreground); }
button { min-width: 9rem; }
p { margin: 0; }
