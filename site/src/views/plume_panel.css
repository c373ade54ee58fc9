.story { display: flex; flex-wrap: wrap; gap: 0.35rem; margin: 0; padding: 0; list-style: none; }
.story li { display: flex; align-items: center; gap: 0.35rem; margin: 0; }
.story li:not(:last-child)::after { content: "›" / ""; color: var(--muted-foreground); }

.story button {
  display: grid;
  gap: 0;
  padding: 0.3rem 0.6rem;
  border-radius: 8px;
  background: var(--muted);
  line-height: 1.25;
  text-align: start;
  overflow-wrap: anywhere;
}

.story small { color: inherit; opacity: 0.8; }
.story [aria-current="true"] { background: var(--gold); color: #10162f; }

.whereabouts { overflow-wrap: anywhere; }

.caption {
  flex: none;
  align-self: center;
  max-height: 2.3lh;
  margin: 0.14em;
  padding: 0.1em 0.8em;
  overflow-y: auto;
  border-radius: 1em;
  box-shadow: 0 0 0 0.14em #ff3df0;
  font-size: max(1.7cqw, 13px);
  font-weight: 700;
  line-height: 1.25;
  text-align: center;
}
