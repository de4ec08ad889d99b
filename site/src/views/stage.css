.stage {
  position: relative;
  grid-area: stage;
  padding: 0;
  overflow: hidden;
  background: radial-gradient(ellipse at 50% 58%, #3a3f55, #14161e 72%);
}

.stage > svg {
  position: absolute;
  inset: 0;
  width: 100%;
  height: 100%;
  touch-action: none;
  user-select: none;
}

.stage > p {
  position: absolute;
  inset: 7px 0 auto;
  margin: 0;
  color: var(--muted-foreground);
  font-size: 12px;
  text-align: center;
  pointer-events: none;
}

@media (max-width: 1080px) {
  .stage { width: 100%; max-height: 480px; aspect-ratio: 300 / 200; }
}

.rug { fill: #3a274266; }
.rug-border { fill: none; stroke: #8a5f8422; stroke-width: 5; }

.rug-stitch {
  fill: none;
  stroke: #d9b8d030;
  stroke-width: 1.4;
  stroke-dasharray: 0 4;
  stroke-linecap: round;
}

.linkage { fill: none; stroke: #6b7385; stroke-width: 1.2; }

.reach {
  fill: var(--limb);
  fill-opacity: 0.07;
  stroke: var(--limb);
  stroke-width: 0.5;
  stroke-dasharray: 2 2;
}

.piece { outline: none; cursor: grab; }
.piece.held { cursor: grabbing; }
.outline { fill: transparent; stroke-width: 0.8; }
.piece:hover .outline { stroke: #fff5; }
.piece .outline.too-far { fill: #14161e80; stroke: var(--silent); stroke-dasharray: 2.5 2; }
.piece.held .outline, .piece:focus-visible .outline { stroke: white; }

.too-far-label {
  fill: #ffb3ba;
  stroke: var(--ink);
  stroke-width: 1.6;
  paint-order: stroke;
  font-size: 5px;
  font-weight: 700;
  text-anchor: middle;
}

.drummer { pointer-events: none; }
.stool { fill: #191b22; stroke: #4a5162; stroke-width: 0.8; }
