textarea {
  field-sizing: fixed;
  width: 100%;
  height: 12rem;
  font: 0.85rem / 1.5 ui-monospace, monospace;
}
