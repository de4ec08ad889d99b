.tempo, .swing {
  display: flex;
  align-items: center;
  gap: 10px;
  color: var(--muted-foreground);
  font-size: 13px;
}

.tempo { flex: 1 1 250px; }
.swing label { display: inline; color: inherit; font: inherit; }
.swing .reading { margin-left: -2px; }

.reading {
  width: 50px;
  margin: 0 -4px 0 4px;
  padding-inline: 0;
  font-size: 16px;
  font-weight: 700;
  text-align: center;
}

.track { position: relative; flex: 1; height: 6px; border-radius: 3px; background: #ff5d6c66; }

.playable {
  display: block;
  height: 100%;
  border-radius: 3px;
  background: #aeb6c8;
  transition: width 0.2s;
}

.track input {
  position: absolute;
  inset: -13px -9px;
  width: calc(100% + 18px);
  max-width: none;
  height: 32px;
  margin: 0;
  background: none;
  appearance: none;
  cursor: pointer;
}

.track input::-webkit-slider-runnable-track { height: 18px; background: none; }
.track input::-moz-range-track { background: none; }

.track input::-webkit-slider-thumb {
  width: 18px;
  height: 18px;
  margin: 0;
  border: 0;
  border-radius: 50%;
  background: white;
  box-shadow: 0 0 0 3px var(--panel);
  appearance: none;
}

.track input::-moz-range-thumb {
  width: 18px;
  height: 18px;
  border: 0;
  border-radius: 50%;
  background: white;
}

.top {
  display: grid;
  place-content: center;
  justify-items: center;
  gap: 8px;
  grid-area: top;
  padding: 12px 8px;
  border-radius: 10px;
  background: #ffffff08;
  text-align: center;
}

.top p { margin: 0; color: var(--muted-foreground); font-size: 12.5px; line-height: 1.35; }

.figure b {
  color: var(--foreground);
  font-size: 44px;
  font-weight: 800;
  letter-spacing: -0.03em;
  line-height: 1;
}

.over .figure b, .over .margin { color: var(--silent); }
.top .caveat { color: #ffb3ba; }
