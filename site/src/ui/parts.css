.meter { display: block; flex: none; height: 6px; overflow: hidden; border-radius: 3px; background: var(--border); }
.meter.gap { background: var(--uncovered); }
.meter > span { display: block; height: 100%; background: var(--per-machine); }

.basis { display: inline-flex; gap: 0.45rem; align-items: center; }
.basis::before { content: ""; flex: none; width: 0.55rem; height: 0.55rem; border-radius: 2px; background: var(--per-machine); }
.basis.per-person::before { border-radius: 50%; background: var(--per-person); }
