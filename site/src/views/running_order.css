.order { flex: 0 1 auto; min-height: 9rem; }
.acts { min-height: 0; margin-inline: -0.5rem; overflow-y: auto; }
.acts :global(ul) { gap: 0; margin: 0; }
.acts :global(li) { gap: 0; padding: 1px 0.25rem 1px 0; border: 0; background: var(--card); }

.act { display: flex; flex: 1; align-items: center; min-width: 0; border-radius: 8px; }
.current { background: #ffd87322; color: var(--gold); }

.go {
  display: flex;
  flex: 1;
  align-items: center;
  justify-content: start;
  gap: 0.55rem;
  min-width: 0;
  padding: 0.4rem 0 0.4rem 0.5rem;
  line-height: 1.25;
  text-align: start;
  overflow-wrap: anywhere;
}

.go:hover { color: var(--gold); }
.go :global(svg) { flex: none; }
