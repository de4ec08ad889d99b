.lines { display: grid; padding-block: 3px; }
.lines b { font-weight: 600; }

.purpose { max-width: 15rem; color: var(--muted-foreground); white-space: normal; }
