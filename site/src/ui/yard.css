.leg { stroke: #4a515c; stroke-width: 2; }
.chute { fill: #707a88; }
.capacity { fill: #fff1; stroke: #fff2; stroke-dasharray: 3 4; }
.layer:hover { filter: brightness(1.25); }
.layer { cursor: pointer; fill: var(--ore); stroke: #24140f; stroke-width: 1.2; }
.layer path { vector-effect: non-scaling-stroke; }
.filling { fill: var(--notice); }
.drawing { fill: var(--sea); }

.flow-line {
  fill: none;
  stroke: var(--ore);
  stroke-width: 4;
  stroke-dasharray: 7 5;
  animation: flow 0.35s linear infinite paused;
}

.wheel { fill: #2b2f36; stroke: var(--notice); stroke-width: 2; animation: spin 1.6s linear infinite paused; }
:global(.running) .flow-line, :global(.running) .wheel { animation-play-state: running; }

@keyframes flow { to { stroke-dashoffset: -12; } }
@keyframes spin { to { rotate: -360deg; } }
