.regrouper { display: flex; flex-direction: column; gap: 0.6rem; }
.regrouper h2 { flex: 1 1 14rem; margin: 0; overflow-wrap: anywhere; }
.fit { display: flex; flex-wrap: wrap; gap: 0 0.4em; max-height: 4.5rem; overflow-y: auto; }
.fit p { margin: 0; overflow-wrap: anywhere; }
