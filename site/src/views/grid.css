.frame { container-type: inline-size; grid-area: grid; }

.scroller {
  overflow-x: auto;
  scroll-padding-inline: 110px 40px;

  /* The glow shows that there's more. At the end, the first layer scrolls in and hides it. */
  background:
    linear-gradient(var(--panel), var(--panel)) right / 32px 100% no-repeat local,
    linear-gradient(90deg, transparent, #5ad1f566) right / 24px 100% no-repeat;
}

/* This has no height unless the names and the steps, with their margins, are wider than the frame. */
.hint {
  --excess: calc(64px + var(--steps) * (var(--least-step-width) + 1.3px) - 100cqw);

  display: flex;
  justify-content: end;
  gap: 6px;
  height: clamp(0px, var(--excess) * 100, 22px);
  margin: 0;
  overflow: hidden;
  color: var(--muted-foreground);
  font-size: 12.5px;
  line-height: 16px;
}

.grid { display: flex; width: max-content; min-width: 100%; user-select: none; }

.names, .step { display: grid; grid-template-rows: 20px; grid-auto-rows: var(--row-height); }

.names {
  position: sticky;
  left: 0;
  z-index: 1;
  align-items: center;
  padding-right: 10px;
  background: var(--panel);
  color: var(--muted-foreground);
  font-size: 12.5px;
  white-space: nowrap;
}

.step { flex: 1; width: var(--least-step-width); border-radius: 5px; }
.step.on-beat { margin-left: 4px; }
.step.new-bar { margin-left: 14px; }

.count {
  display: block;
  min-width: 0;
  min-height: 0;
  padding: 0;
  cursor: pointer;
  color: #858a99;
  font-size: 11px;
  line-height: 20px;
  text-align: center;
}

.on-beat .count { color: var(--foreground); font-size: 12px; font-weight: 700; }

/* The buttons touch, so that a drag never falls between two. The span is what shows. */
.cell {
  display: grid;
  grid-template: 1fr / 1fr;
  place-items: stretch;
  min-width: 0;
  min-height: 0;
  padding: 1.5px;
  border-radius: 5px;
  background: none;
  cursor: pointer;
}

.cell:focus-visible { outline: 2px solid white; outline-offset: -1px; }

.cell span {
  display: grid;
  place-items: center;
  border-radius: 4px;
  background: #ffffff0b;
  font-size: 11.5px;
  font-weight: 750;
  line-height: 1;
}

.on-beat .force-rest span { background: #ffffff16; }
.cell.force-rest:hover span { background: #ffffff38; }
.force-normal span, .force-accent span { background: var(--limb); color: var(--ink); }
.force-normal span { margin: 1.5px; }

.force-accent span {
  box-shadow: inset 0 3px 0 #fffd;
  font-size: 13px;
  font-weight: 900;
  padding-top: 2px;
}

.force-ghost span {
  margin: 3px;
  background: color-mix(in srgb, var(--limb) 25%, transparent);
  color: var(--limb);
  font-size: 10px;
}

.silent span {
  background: repeating-linear-gradient(135deg, #ff5d6c38 0 3px, transparent 3px 6px);
  box-shadow: inset 0 0 0 1.5px var(--silent);
  color: #ffb3ba;
}

.step.awkward { background: #ffb2242b; }
.step.awkward .count { color: var(--awkward); }
.cell.awkward { box-shadow: inset 0 0 0 2.5px var(--awkward); }
.cell.awkward:not(.force-ghost) span { margin: 2px; border-radius: 2px; }

.step.now { background-image: linear-gradient(#ffffff30, #ffffff30); }
.step.now .count { border-radius: 5px; background: white; color: var(--ink); }
