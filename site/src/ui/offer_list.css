.offers { display: grid; gap: 0.4rem; padding: 0.5rem 0.6rem; border-radius: 6px; background: var(--muted); font-size: 0.9rem; }
h4, p { margin: 0; }
h4 { font-size: 0.8rem; color: var(--notice); }
.offer { display: grid; grid-template-columns: 1fr auto; gap: 0 0.6rem; line-height: 1.35; }
.offer + .offer { padding-top: 0.4rem; border-top: 1px solid var(--border); }
.offer button { grid-area: 1 / 2 / 4 / 3; align-self: center; }
.what { font-weight: 600; }
.sums, .no-help { color: var(--muted-foreground); }
.no-help { font-size: 0.9rem; }
