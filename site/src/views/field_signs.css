.signs {
  position: absolute;
  inset: 0;
  margin: 0;
  padding: 0;
  list-style: none;
  font-size: max(1.6cqw, 7.5px);
  line-height: 1.15;
  pointer-events: none;
  animation: appear 0.6s;
}

.snug { font-size: max(1.45cqw, 7px); }
.crowded { font-size: 1.1cqw; }

.sign {
  position: absolute;
  display: flex;
  align-items: center;
  width: max-content;
  margin: 0;
  padding: 0;
  border-radius: 0.35em;
  background: #fbf8ef;
  color: #10162f;
  box-shadow: 0 0.15em 0.4em #0006;
}

.sign :is(.answer, .letter) { margin: 0.14em 0.4em; }
.crowded .sign :is(.answer, .letter) { margin-block: 0; }

/* This is the room for an answer. One that spills out of it goes in the key. */
.answer { min-width: 0; max-height: 2lh; font-weight: 700; }
.words { overflow-wrap: anywhere; }
.letter { min-width: 1.1em; font-weight: 700; text-align: center; }

.cell { padding: 0 0.1em; background: none; box-shadow: none; color: #fff; }

/* The count has a dark panel, with a rim of the sign's color. */
.figures {
  align-self: stretch;
  align-content: center;
  padding: 0 0.32em;
  border: 0.08em solid transparent;
  border-radius: inherit;
  background: #10162f padding-box;
  color: #fff;
  white-space: nowrap;
}

.crowded .figures { border-block-width: 0; }

.hangs-below, .hangs-far_below { flex-direction: column; text-align: center; translate: -50% 0.5em; }
.hangs-far_below { translate: -50% 4.3em; }
.hangs-left { translate: -100% -50%; }
.hangs-right { translate: 0 -50%; }
.snug :is(.hangs-left, .hangs-right) .answer { max-height: 1lh; }

/* A sign in the second row hangs from its column by a string. */
.hangs-far_below::before {
  content: "";
  position: absolute;
  bottom: 100%;
  height: 4.3em;
  border-left: 1px solid #fff9;
}

.key {
  flex: none;
  display: grid;
  grid-template-columns: repeat(auto-fit, minmax(max(40%, 16em), 1fr));
  gap: 0.25em 1em;
  margin: 0;
  padding: 0.5em 0.7em;
  border-radius: 12px;
  background: var(--card);
  font-size: max(1.7cqw, 13px);
  line-height: 1.15;
  animation: appear 0.6s;
}

.key:is(.long, .scrolls) { font-size: max(1.2cqw, 13px); }
.key.scrolls { max-height: calc(0.28 * var(--stage-room)); overflow-y: auto; }
.key li { display: flex; align-items: baseline; gap: 0.5em; margin: 0; }

.key .letter {
  flex: none;
  min-width: 1.7em;
  padding: 0.1em;
  border-radius: 0.35em;
  background: #fbf8ef;
  color: #10162f;
}

@keyframes appear { from { opacity: 0; } }
