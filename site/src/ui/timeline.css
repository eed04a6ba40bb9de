.timeline { display: grid; gap: 4px; min-width: 44rem; }
.lane { display: grid; grid-template-columns: 7.5rem 1fr; align-items: center; }
.lane:nth-child(6) { margin-top: 0.6rem; }
.strip { position: relative; height: 1.7rem; }
.scale .strip { height: 1.2rem; }
.scale .strip span { position: absolute; translate: -50%; font-size: 0.8rem; color: var(--muted-foreground); white-space: nowrap; }
.track { border-radius: 4px; background: var(--card); }

/* The present is always a quarter of the way across, and what's before it is dimmed. */
.track::after { content: ""; position: absolute; inset: -2px 75% -2px 0; border-right: 2px solid var(--foreground); background: #14121050; pointer-events: none; }

.bar {
  position: absolute;
  inset-block: 2px;
  overflow: hidden;
  padding-inline: 2px;
  text-overflow: ellipsis;
  border-radius: 3px;
  box-shadow: 0 0 0 1px var(--background);
  color: #120b07;
  font-size: 0.8rem;
  font-weight: 700;
  line-height: calc(1.7rem - 4px);
  text-align: center;
  white-space: nowrap;
}

.filling { background: var(--ore); }
.drawing { background: var(--sea); }
.waiting { inset-block: 9px; background: var(--bad); }
p { margin: 0.4rem 0 0; font-size: 0.9rem; }
