.jetty { stroke: #6f6a66; stroke-width: 7; }
.ship { transition: transform 1.4s ease-in-out; }
.bridge { fill: #f2ede6; }
.hull { fill: #1c2633; stroke: #4f6076; }
.keel { fill: #b5402f; }
.hold { fill: #0c1118; stroke: #4f6076; }
.cargo { fill: var(--ore); }
.ship text.far { font-size: 34px; stroke: #16202e; stroke-width: 7; stroke-linejoin: round; paint-order: stroke; }
