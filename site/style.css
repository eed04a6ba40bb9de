@import "stet/look";

@palette { color: #f0853c; gray: warm }

:root {
  --font-size: 14px;
  --radius: 8px;
  --good: #62d29a;
  --bad: #ff8078;
  --notice: #f5c451;
  --sea: #6cc6dc;
  font-variant-numeric: tabular-nums;
}

/* Each mine's ore has one color, wherever it's drawn. */
.mine-karri { --ore: #d2553a; }
.mine-dingo { --ore: #9d8fd0; }
.mine-wattle { --ore: #e6b04a; }
.blended { --ore: #d98a5f; }

/* The picture of the port is drawn by several files, which share these. */
.scene { --tick: 400ms; flex: none; overflow-x: auto; }
.scene.fast { --tick: 130ms; }
.scene > svg { display: block; width: 100%; min-width: 860px; }
.scene text { fill: #f6ece4; font-size: 13px; text-anchor: middle; }
.scene .name { font-size: 15px; font-weight: 650; }
.scene .detail { fill: #d3bdb0; }
.scene .belt { fill: none; stroke: #4a515c; stroke-width: 6; stroke-linejoin: round; }
.scene .glides { transition: transform var(--tick) linear; }
.scene .fades { transition: opacity var(--tick) linear; }
.scene .estimated { fill: url(#hatch); }

@media (prefers-reduced-motion: reduce) {
  .scene * { animation: none !important; transition: none !important; }
}

.good { color: var(--good); }
.bad { color: var(--bad); }

/* Stripes mark ore whose grade is only the mine's estimate. */
.striped { background-image: repeating-linear-gradient(135deg, transparent 0 4px, #0003 4px 7px); }
