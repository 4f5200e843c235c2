.controls { display: flex; gap: 6px; }
.primary { flex: 1; }
