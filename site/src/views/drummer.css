path { fill: none; stroke-linecap: round; stroke-linejoin: round; }

.shadow { fill: #0004; }
.skin { fill: #c98f68; }
.fist { stroke: #8a5a3c; stroke-width: 0.4; }
.hair { fill: #34231f; }
.headband { stroke: #aeb6c8; stroke-width: 2.4; }
.earphone { fill: var(--limb); stroke: var(--ink); stroke-width: 0.5; }
.sweat { fill: var(--awkward); stroke: var(--awkward); stroke-width: 0.8; }

.shirt { fill: #e2647f; }
.sleeve { stroke: #d25672; stroke-width: 11.5; }
.arm { stroke: #c98f68; stroke-width: 7; }
.arm-edge { stroke: #8a5a3c; stroke-width: 7.8; }
.wristband { stroke: var(--limb); stroke-width: 8.2; stroke-linecap: butt; }

.stick { stroke: var(--limb); stroke-width: 1.7; }
.stick-edge { stroke: var(--ink); stroke-width: 2.6; }
.stick-shadow { stroke: #0004; stroke-width: 2; }
.bead { fill: var(--limb); stroke: var(--ink); stroke-width: 0.45; }

.thigh { stroke: #48628f; }
.shin { stroke: #364b70; stroke-width: 9.5; }
.shoe { fill: var(--limb); stroke: var(--ink); stroke-width: 0.5; }
.laces { stroke: #0f1117a0; stroke-width: 0.7; }
