.controls { display: flex; flex-wrap: wrap; align-items: center; gap: 0.4rem; }
.play { min-width: 9.5rem; }
.cue { margin-inline: 0.4rem auto; }
