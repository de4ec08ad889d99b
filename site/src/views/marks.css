.ripple { fill: var(--limb); fill-opacity: 0.45; stroke: var(--limb); stroke-width: 1.3; }

.mark-silent { --tone: var(--silent); }
.mark-awkward { --tone: var(--awkward); }

.ring { fill: var(--tone); fill-opacity: 0.22; stroke: var(--tone); stroke-width: 1.5; }
.disc { fill: var(--tone); }
.cross { stroke: var(--ink); stroke-width: 1.6; stroke-linecap: round; }

.arrow {
  fill: none;
  stroke: var(--tone);
  stroke-width: 1.6;
  stroke-linecap: round;
  stroke-linejoin: round;
}

.arrow-edge { stroke: var(--ink); stroke-width: 3; }
