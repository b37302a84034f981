.meter { display: block; height: 6px; overflow: hidden; border-radius: 3px; background: var(--border); }
.meter.gap { background: var(--uncovered); }
.meter > span { display: block; height: 100%; background: var(--per-machine); }
