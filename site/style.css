@import "stet/look";

@palette { color: #ffcf40; gray: cool }

/* It is always a night game, except on paper. */
:root {
  --gold: #ffd873;
  --background: light-dark(#fff, #0a0e24);
  --card: light-dark(#fff, #141a38);
  --popover: light-dark(#fff, #141a38);
  --border: light-dark(#fff, #2a3260);
  --muted: light-dark(#fff, #1e2549);
  --secondary: light-dark(#fff, #252d58);
  --accent: light-dark(#fff, #252d58);
  --font-heading: Rockwell, "Roboto Slab", Georgia, "DejaVu Serif", serif;
}

.page {
  display: grid;
  grid-template: auto minmax(0, 1fr) / minmax(0, 1fr) 21.5rem;
  gap: 0.75rem 1rem;
  max-width: 118rem;
  min-height: 100dvh;
  margin-inline: auto;
  padding: 0.75rem 1rem;
}

.masthead { grid-column: 1 / -1; display: flex; flex-wrap: wrap; align-items: center; gap: 0.5rem; }
.masthead hgroup { margin-inline-end: auto; }
.masthead h1 { margin: 0; color: var(--gold); font-size: 1.4rem; }
.masthead p { margin: 0; }

.page > main, .page > aside { display: flex; flex-direction: column; gap: 0.75rem; min-width: 0; }
.page > aside { max-height: max(100dvh - 6rem, 28rem); }

.panel {
  display: flex;
  flex-direction: column;
  gap: 0.65rem;
  padding: 0.8rem 1rem;
  border: 1px solid var(--border);
  border-radius: 12px;
  background: var(--card);
}

.panel > header { display: flex; flex-wrap: wrap; align-items: center; gap: 0.5rem 0.75rem; }
.panel h2 { margin: 0 auto 0 0; font-size: 1rem; overflow-wrap: anywhere; }
.panel p { margin: 0; }
.panel :is(select, .segmented) { width: 100%; min-width: 0; }
.panel .segmented button { flex: auto; }

dialog.roster { width: min(34rem, 100vw); }
dialog.roomy { width: min(46rem, 100vw - 1rem); max-width: none; }
dialog.roomiest { width: min(62rem, 100vw - 1rem); max-width: none; }

@media (max-width: 56rem) {
  .page { display: flex; flex-direction: column; padding-inline: 0.5rem; }
  .page > aside { max-height: none; }
  .page:not(.presenting) > main { display: contents; }
}

/* The focus mustn't end up behind the stage, which is sticky there. */
@media (max-width: 56rem) and (orientation: portrait) {
  :root { scroll-padding-top: 60vw; }
}

.page.presenting { display: grid; grid-template: 1fr / 1fr; place-items: center; max-width: none; padding: 0; }
.page.presenting > :is(.masthead, aside), .presenting .panel { display: none; }
.page.presenting > main { --stage-margin: 3.4rem; gap: 0.4rem; width: min(100vw - 1rem, (100dvh - var(--stage-margin)) * 16 / 9); }
