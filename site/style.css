@import "stet/look";

@palette { color: #5ad1f5; gray: cool }

:root {
  --ink: #0f1117;
  --panel: #191c25;
  --awkward: #ffb224;
  --silent: #ff5d6c;
  --row-height: 26px;
  --spacing: 3.5px;
}

@media (pointer: coarse), (min-height: 960px) {
  :root { --row-height: 32px; }
}

/* Amber and red are kept for trouble, so no limb has either. */
.limb-left_hand { --limb: #5ad1f5; }
.limb-right_hand { --limb: #c9a2ff; }
.limb-left_foot { --limb: #e4e9f2; }
.limb-right_foot { --limb: #6fe3a5; }

body { background: var(--ink); }

.page { display: grid; gap: 10px; max-width: 1700px; margin: 0 auto; padding: 10px 16px 14px; }
.panel { min-width: 0; padding: 12px 14px; border: 1px solid #ffffff10; border-radius: 14px; background: var(--panel); }

.masthead { display: flex; flex-wrap: wrap; align-items: center; gap: 6px 14px; }
h1 { margin: 0; font-size: 21px; font-weight: 800; letter-spacing: -0.02em; }
h1 span { background: linear-gradient(90deg, #5ad1f5, #c9a2ff); background-clip: text; color: transparent; }
