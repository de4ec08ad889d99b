@import "stet/look";

@palette { color: #5ad1f5; gray: cool }

:root {
  --ink: #0f1117;
  --panel: #191c25;
  --awkward: #ffb224;
  --silent: #ff5d6c;
  --row-height: 26px;
  --least-step-width: 21px;
  --spacing: 3.5px;
}

@media (pointer: coarse), (min-height: 960px) {
  :root { --row-height: 32px; }
}

@media (pointer: coarse) {
  :root { --least-step-width: 30px; }
}

/* Amber and red are kept for trouble, so no limb has either. */
.limb-left_hand { --limb: #5ad1f5; }
.limb-right_hand { --limb: #c9a2ff; }
.limb-left_foot { --limb: #e4e9f2; }
.limb-right_foot { --limb: #6fe3a5; }

html, body, .page { background: var(--ink); }

.page {
  display: grid;
  grid-template:
    "masthead masthead masthead" auto
    "setup stage notes" minmax(370px, 1fr)
    "loop loop loop" auto
    / 290px minmax(0, 1fr) 300px;
  gap: 10px;
  max-width: 1700px;
  height: 100dvh;
  min-height: 760px;
  max-height: 1200px;
  margin: 0 auto;
  padding: 10px 16px 14px;
}

.panel {
  min-width: 0;
  padding: 12px 14px;
  border: 1px solid #ffffff10;
  border-radius: 14px;
  background: var(--panel);
}

.masthead {
  display: flex;
  grid-area: masthead;
  flex-wrap: wrap;
  align-items: center;
  gap: 6px 14px;
}

h1 { margin: 0; font-size: 21px; font-weight: 800; letter-spacing: -0.02em; }

h1 span {
  background: linear-gradient(90deg, #5ad1f5, #c9a2ff);
  background-clip: text;
  color: transparent;
}

.masthead > p { flex: 1 1 200px; margin: 0; color: var(--muted-foreground); font-size: 13.5px; }

.panel h2 {
  margin: 0;
  color: var(--muted-foreground);
  font-size: 12.5px;
  font-weight: 600;
  letter-spacing: 0;
}

.loop {
  display: grid;
  grid-area: loop;
  grid-template: "tools top" "grid top" / minmax(0, 1fr) 170px;
  gap: 8px 14px;
}

.tools { display: flex; flex-wrap: wrap; grid-area: tools; align-items: center; gap: 8px 14px; }

.timing { display: flex; flex: 1 1 374px; gap: 14px; }

.cluster { display: flex; flex-wrap: wrap; align-items: center; gap: 6px; }
.play { width: 92px; font-weight: 700; }
.play svg { fill: currentColor; }

@media (max-width: 1080px) {
  .page {
    grid-template: "masthead masthead" "stage stage" "loop loop" "notes setup" / minmax(0, 3fr) minmax(0, 2fr);
    height: auto;
    max-height: none;
  }
}

@media (max-width: 680px) {
  .page {
    grid-template: "masthead" "stage" "loop" "notes" "setup" / minmax(0, 1fr);
    padding-inline: 8px;
  }

  .masthead > p { flex-basis: 100%; }
  .loop { grid-template: "tools" "grid" "top" / minmax(0, 1fr); }
}

/* The swing goes below the tempo, so that the slider stays long enough for a finger. */
@media (max-width: 440px) {
  .timing { display: contents; }
}

/* The buttons with words give up their icons, so that all five fit on a row. */
@media (max-width: 540px) {
  .masthead .cluster { flex: 1; flex-wrap: nowrap; gap: 4px; }
  .masthead .cluster > button:not(.icon) { flex: auto; padding-inline: 2px; font-size: 13px; }
  .masthead .cluster > button:not(.icon) svg { display: none; }
}
