.unsaved { inset: auto 1rem 1rem; display: flex; gap: 1rem; align-items: center; padding: 0.7rem 1rem; border: 0; border-radius: var(--radius); background: var(--foreground); color: var(--background); }
.unsaved button { flex: none; color: inherit; }

/* It stays clear of the links along a phone's foot. */
@media (max-width: 60rem) {
  .unsaved { bottom: 4.5rem; }
}
