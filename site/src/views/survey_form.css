textarea {
  field-sizing: fixed;
  width: 100%;
  height: 12rem;
  font: 0.85rem / 1.5 ui-monospace, monospace;
}

.preview { height: 13rem; overflow-y: auto; }
.preview p { margin: 0; }
.preview ul { margin: 0.25rem 0 0; padding: 0; list-style: none; }
.preview li { display: flex; align-items: baseline; gap: 0.75rem; margin: 0; padding: 0.2rem 0.25rem 0.2rem 0; }
.preview .choice { padding-inline-start: 1.25rem; }
.question { flex: 1; min-width: 0; overflow-wrap: anywhere; }

.regrouper { display: flex; flex-direction: column; gap: 0.6rem; }
.regrouper h2 { flex: 1 1 14rem; margin: 0; overflow-wrap: anywhere; }
.fit { display: flex; flex-wrap: wrap; gap: 0 0.4em; max-height: 4.5rem; overflow-y: auto; }
.fit p { margin: 0; overflow-wrap: anywhere; }
