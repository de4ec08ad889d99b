.tempo { display: flex; flex: 1 1 250px; align-items: center; gap: 10px; color: var(--muted-foreground); font-size: 13px; }
.reading { width: 66px; white-space: nowrap; }
.reading b { color: var(--foreground); font-size: 17px; font-variant-numeric: tabular-nums; }

.track { position: relative; flex: 1; height: 6px; border-radius: 3px; background: #ff5d6c66; }
.playable { display: block; height: 100%; border-radius: 3px; background: #aeb6c8; transition: width 0.2s; }

input { position: absolute; inset: -13px -9px; width: calc(100% + 18px); max-width: none; height: 32px; margin: 0; background: none; appearance: none; cursor: pointer; }
input::-webkit-slider-runnable-track { height: 18px; background: none; }
input::-moz-range-track { background: none; }
input::-webkit-slider-thumb { width: 18px; height: 18px; margin: 0; border: 0; border-radius: 50%; background: white; box-shadow: 0 0 0 3px var(--panel); appearance: none; }
input::-moz-range-thumb { width: 18px; height: 18px; border: 0; border-radius: 50%; background: white; }

.top { display: grid; place-content: center; justify-items: center; gap: 8px; grid-area: top; padding: 12px 8px; border-radius: 10px; background: #ffffff08; text-align: center; }
.top p { margin: 0; color: var(--muted-foreground); font-size: 12.5px; line-height: 1.35; }
.figure b { color: var(--foreground); font-size: 44px; font-weight: 800; letter-spacing: -0.03em; line-height: 1; }
.over .figure b, .over .margin { color: var(--silent); }
.top .caveat { color: #ffb3ba; }
