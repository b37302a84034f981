textarea { width: 100%; height: 9rem; field-sizing: fixed; font-family: ui-monospace, monospace; }
.modes { display: flex; flex-flow: row wrap; gap: 0.5rem 1.5rem; }
