p, ul { margin: 0; }
p { overflow-wrap: anywhere; }
