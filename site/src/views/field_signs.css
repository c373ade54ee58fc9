.signs {
  position: absolute;
  inset: 0;
  margin: 0;
  padding: 0;
  list-style: none;
  font-size: max(1.6cqw, 7.5px);
  line-height: 1.15;
  pointer-events: none;
  animation: appear 0.6s;
}

.snug { font-size: max(1.45cqw, 7px); }
.crowded { font-size: 1.1cqw; }

.sign {
  position: absolute;
  display: flex;
  align-items: center;
  gap: 0 0.5em;
  width: max-content;
  margin: 0;
  padding: 0.22em 0.55em;
  border-radius: 0.35em;
  background: #fbf8ef;
  color: #10162f;
  box-shadow: 0 0.15em 0.4em #0006;
}

.crowded .sign { padding-block: 0; }

.answer {
  display: -webkit-box;
  -webkit-box-orient: vertical;
  -webkit-line-clamp: 2;
  overflow: hidden;
  overflow-wrap: anywhere;
  font-weight: 700;
}

.cell { padding: 0 0.1em; background: none; box-shadow: none; color: #fff; }

.figures { white-space: nowrap; }

.hangs-below, .hangs-far_below { flex-direction: column; text-align: center; translate: -50% 0.5em; }
.hangs-far_below { translate: -50% 4.3em; }
.hangs-left { translate: -100% -50%; }
.hangs-right { translate: 0 -50%; }
.snug :is(.hangs-left, .hangs-right) .answer { -webkit-line-clamp: 1; }

/* A sign in the second row hangs from its column by a string. */
.hangs-far_below::before {
  content: "";
  position: absolute;
  bottom: 100%;
  height: 4.3em;
  border-left: 1px solid #fff9;
}

@keyframes appear { from { opacity: 0; } }
