.stage-and-key {
  --stage-room: calc(100dvh - var(--stage-margin, 8.5rem));
  container-type: inline-size;
  display: flex;
  flex-direction: column;
  gap: 0.4rem;
  width: min(100%, max(var(--stage-room) * 16 / 9, 30rem));
  margin-inline: auto;
}

/* What's on the stage is sized in cqw, so that it grows and shrinks with the drawing. */
.stage {
  position: relative;
  container-type: inline-size;
  width: 100%;
  aspect-ratio: 16 / 9;
  overflow: hidden;
  border-radius: 12px;
  background: #17492f;
  user-select: none;
}

canvas { position: absolute; inset: 0; width: 100%; height: 100%; }
#plume { pointer-events: none; }

.scoreboard {
  position: absolute;
  top: 2.5%;
  left: 50%;
  translate: -50%;
  display: grid;
  place-content: center;
  width: max-content;
  min-width: 46%;
  max-width: 80%;
  min-height: 14%;
  margin: 0;
  padding: 0.5cqw 3cqw;
  border: 0.35cqw dotted #ffd873;
  border-radius: 1cqw;
  background: #0a0e24;
  box-shadow: 0 0 0 0.5cqw #0a0e24, 0 0 4cqw 0.5cqw #ffd87340;
  color: #fff3cf;
  font-size: 3cqw;
  line-height: 1.15;
  text-align: center;
}

.scoreboard span {
  display: -webkit-box;
  -webkit-box-orient: vertical;
  -webkit-line-clamp: 2;
  overflow: hidden;
  overflow-wrap: anywhere;
}

.wordy { font-size: 2cqw; }
.wordy span { -webkit-line-clamp: 3; }

.pointing { cursor: pointer; }

.tag {
  position: absolute;
  translate: -50% -115%;
  padding: 0.1em 0.6em;
  border-radius: 1em;
  background: #0a0e24;
  color: #fff;
  font-size: max(1.5cqw, 9px);
  font-weight: 700;
  line-height: 1.25;
  white-space: nowrap;
  pointer-events: none;
}

.plumed { box-shadow: 0 0 0 0.14em #ff3df0; }

/* Unless it's small already, the stage shrinks to keep the key in the window. */
@media (width > 56rem) and (min-height: 36rem) {
  .stage-and-key { max-height: var(--stage-room); }
  .stage { flex: 0 1 calc(100cqw * 9 / 16); align-self: center; width: auto; min-height: 0; }
}

/* On a phone, the band stays in sight while the choices scroll under it. */
@media (max-width: 56rem) and (orientation: portrait) {
  .stage-and-key { display: contents; }
  .stage { position: sticky; top: 0; z-index: 2; }
}
