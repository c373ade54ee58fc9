.regroup { display: grid; grid-template-columns: 20rem minmax(0, 1fr); gap: 1rem 1.5rem; }

.tools { display: flex; flex-direction: column; gap: 0.9rem; }
.tool { display: flex; flex-direction: column; gap: 0.25rem; margin: 0; }
.entry { display: flex; gap: 0.4rem; }
.entry input { flex: 1; width: 0; }
.entry button { min-width: 7rem; }
.reset { margin-top: auto; }

.listing { display: flex; flex-direction: column; gap: 0.4rem; height: clamp(20rem, 100dvh - 16rem, 36rem); }
.groups { flex: 1; overflow-y: auto; border: 1px solid var(--border); border-radius: 8px; }
.groups :global(ul) { gap: 0; margin: 0; }

.groups :global(li) {
  align-items: start;
  gap: 0.25rem;
  padding: 0.3rem 0.4rem;
  border-width: 0 0 1px;
  border-radius: 0;
  background: var(--card);
}

.group { display: flex; flex: 1; flex-wrap: wrap; gap: 0.25rem; min-width: 0; overflow-wrap: anywhere; }
.group label { display: flex; align-items: center; gap: 0.45rem; min-width: 0; font-weight: 400; }
.heading { flex-basis: 100%; min-height: 2rem; }
.heading .badge, .written button, .choices button { flex: none; }
.blanks { margin: 0; padding: 0.4rem 0.4rem 0.4rem 3.8rem; }

.choices {
  display: flex;
  flex-wrap: wrap;
  gap: 0.25rem;
  max-height: 30%;
  margin: 0;
  padding: 0.2rem 0;
  overflow-y: auto;
  overflow-wrap: anywhere;
}

.written, .choices li {
  display: flex;
  align-items: center;
  gap: 0.5rem;
  min-width: 0;
  margin: 0;
  padding: 0.15rem 0.5rem;
  border-radius: 6px;
  background: var(--muted);
}

@media (max-width: 44rem) {
  .regroup { grid-template-columns: minmax(0, 1fr); }
}
