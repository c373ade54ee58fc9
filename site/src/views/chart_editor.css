.question { display: flex; align-items: end; gap: 0.4rem; }
.question label { flex: 1; min-width: 0; }
