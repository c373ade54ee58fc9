textarea {
  field-sizing: fixed;
  width: 100%;
  height: 12rem;
  font: 0.85rem / 1.5 ui-monospace, monospace;
}

.preview { height: 9rem; overflow-y: auto; }
.preview p { margin: 0; }
.preview ul { margin: 0.25rem 0 0; padding-inline-start: 1.2rem; }
