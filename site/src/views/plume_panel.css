.story { display: flex; flex-wrap: wrap; gap: 0.35rem; margin: 0; padding: 0; list-style: none; }
.story li { display: flex; align-items: center; gap: 0.35rem; margin: 0; }
.story li:not(:last-child)::after { content: "›" / ""; color: var(--muted-foreground); }

.story button {
  display: grid;
  gap: 0;
  padding: 0.3rem 0.6rem;
  border-radius: 8px;
  background: var(--muted);
  line-height: 1.25;
  text-align: start;
  overflow-wrap: anywhere;
}

.story small { color: inherit; opacity: 0.8; }
.story [aria-current="true"] { background: var(--gold); color: #10162f; }
