#street {
  position: absolute;
  inset: 0;
  overflow: clip;
  background: linear-gradient(#15133a, #43306a 45%, #b0587a);
  cursor: grab;
  touch-action: none;
  user-select: none;
  outline-offset: -3px;
}

#street.over-target { cursor: pointer; }

/* The edges of the patch fall away into the dusk. */
#street::after {
  content: "";
  position: absolute;
  inset: 0;
  background: radial-gradient(ellipse, transparent 60%, #0e0b22a0);
  pointer-events: none;
}

.world { position: absolute; will-change: transform; }
.world :global(.scene) { position: absolute; inset: 0; width: 100%; height: 100%; }

.crosshair {
  position: absolute;
  width: 34px;
  height: 34px;
  border: 2px dashed #fff;
  border-radius: 6px;
  box-shadow: 0 0 0 2px #0008;
  translate: -50% -50%;
}
