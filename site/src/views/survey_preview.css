.preview { height: 13rem; overflow-y: auto; }
.preview p { margin: 0; }
.preview ul { margin: 0.25rem 0 0; padding: 0; list-style: none; }
.preview li { display: flex; align-items: baseline; gap: 0.75rem; margin: 0; padding: 0.2rem 0.25rem 0.2rem 0; }
.preview .choice { padding-inline-start: 1.25rem; }
.question { flex: 1; min-width: 0; overflow-wrap: anywhere; }
