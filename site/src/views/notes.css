.notes { display: flex; flex-direction: column; gap: 8px; grid-area: notes; min-height: 0; }

.is-silent { --tone: var(--silent); }
.is-awkward { --tone: var(--awkward); }

.tally {
  display: flex;
  flex-wrap: wrap;
  gap: 0 12px;
  margin: 0;
  font-size: 13.5px;
  font-weight: 650;
}

.tally span { color: var(--tone, inherit); }

.verdict {
  display: grid;
  justify-items: center;
  gap: 10px;
  margin: auto;
  padding: 16px;
  color: var(--muted-foreground);
  text-align: center;
}

.verdict :global(svg) { width: 30px; height: 30px; color: #6fe3a5; }

ul {
  display: grid;
  align-content: start;
  gap: 6px;
  margin: 0;
  padding: 0;
  overflow-y: auto;
  list-style: none;
  scrollbar-width: thin;
}

li {
  margin: 0;
  padding: 7px 10px 8px;
  border-radius: 8px;
  background: color-mix(in srgb, var(--tone) 9%, transparent);
}

h3 { margin: 0; font-size: 13px; }
h3 span { color: var(--tone); font-weight: 500; }
li p { margin: 1px 0 5px; color: #c5c9d4; font-size: 12.5px; line-height: 1.35; }

.moments { display: flex; flex-wrap: wrap; gap: 4px; }

.moments button {
  display: flex;
  align-items: center;
  gap: 4px;
  min-height: 24px;
  padding: 0 7px;
  border-radius: 6px;
  background: #ffffff12;
  font-size: 12px;
  cursor: pointer;
}

.moments button:hover { background: #ffffff2a; }
.moments button.showing { background: var(--tone); color: var(--ink); }
