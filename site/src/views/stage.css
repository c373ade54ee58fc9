/* What's on the stage is sized in cqw, so that it grows and shrinks with the drawing. */
.stage {
  position: relative;
  container-type: inline-size;
  width: 100%;
  aspect-ratio: 16 / 9;
  overflow: hidden;
  border-radius: 12px;
  background: #17492f;
  user-select: none;
}

canvas { position: absolute; inset: 0; width: 100%; height: 100%; }
