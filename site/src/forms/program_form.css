.edition { display: grid; flex: 1; grid-template-columns: minmax(0, 1fr) auto; gap: 0.25rem; }
.edition input { width: 100%; }
