.speeds {
  display: grid;
  grid-template-columns: 1fr 62px 62px;
  align-items: center;
  gap: 4px 6px;
  color: var(--muted-foreground);
  font-size: 12.5px;
}

.heading { text-align: center; }
.name { color: var(--limb); font-size: 13px; font-weight: 600; }
label { color: inherit; font: inherit; }
input, select { width: 100%; min-width: 0; }
input { padding-inline: 0; font-weight: 700; text-align: center; }
select { grid-column: span 2; }

@media (pointer: fine) {
  input, select { height: 26px; min-height: 0; padding-block: 0; font-size: 13px; }
}

p { margin: 0; color: var(--muted-foreground); font-size: 12.5px; line-height: 1.35; }
