.setup {
  display: grid;
  align-content: start;
  gap: clamp(12px, 9vh - 58px, 40px);
  grid-area: setup;
  overflow-y: auto;
  scrollbar-width: thin;

  /* The glow shows that there's more below. At the end, the first layer scrolls up and hides it. */
  background:
    linear-gradient(var(--panel), var(--panel)) bottom / 100% 32px no-repeat local,
    linear-gradient(transparent, #5ad1f566) bottom / 100% 24px no-repeat padding-box,
    var(--panel);
}

.part { display: grid; gap: 7px; }

.segmented { display: flex; width: 100%; }
.segmented button { flex: auto; padding-inline: 4px; font-size: 12.5px; white-space: nowrap; }
label { font-size: 13px; }

.workload { display: grid; gap: 1px; margin: 0; padding: 0; list-style: none; font-size: 13px; }

.workload li {
  display: grid;
  grid-template-columns: 72px 1fr 18px;
  align-items: center;
  gap: 8px;
  margin: 0;
}

.name { color: var(--limb); font-weight: 600; white-space: nowrap; }
.name::first-letter { text-transform: uppercase; }
.bar { height: 8px; border-radius: 4px; background: #ffffff10; }
.bar div { height: 100%; border-radius: 4px; background: var(--limb); transition: width 0.2s; }
p { margin: 0; color: var(--muted-foreground); font-size: 12.5px; line-height: 1.35; }
