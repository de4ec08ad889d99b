.shadow { fill: #0005; pointer-events: none; }
.chrome { fill: #b4bbc8; }
.wood { fill: #20242e; stroke: #566074; stroke-width: 0.4; }
.hoop { stroke: #949cab; stroke-width: 1.3; }
.wear { fill: #0000000d; }
.groove { fill: none; stroke: #4a3a1430; stroke-width: 0.3; }
.bell { stroke: #5c491f80; stroke-width: 0.4; }
.footboard { fill: #737c8e; stroke: #b4bbc8; stroke-width: 0.5; }
.tread { fill: none; stroke: #3a4150; stroke-width: 0.9; stroke-linecap: round; }
text { fill: #2b2618; font-size: 4.4px; font-weight: 700; text-anchor: middle; }
