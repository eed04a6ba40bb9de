.report { position: relative; display: grid; gap: 0.5rem; align-content: start; padding: 0.7rem 0 1rem; overflow-y: auto; }
h2, p, dl, dd, dt { margin: 0; }
h2 { font-size: 1.35rem; }
.yours { --bar: var(--primary); }
.par { --bar: var(--muted-foreground); color: var(--muted-foreground); }
.key { display: flex; gap: 1rem; font-size: 0.9rem; }
.key span::before { content: ""; display: inline-block; width: 0.7rem; height: 0.7rem; margin-right: 0.35rem; border-radius: 2px; background: var(--bar); }
.line { display: grid; grid-template-columns: 7rem 1fr; align-items: center; padding: 0.3rem 0; border-top: 1px solid var(--border); line-height: 1.3; }
.line:last-child { font-weight: 700; }
dt { grid-row: 1 / 3; color: inherit; font: inherit; }
dd { display: flex; align-items: center; gap: 0.4rem; }
dd i { height: 0.6rem; border-radius: 2px; background: var(--bar); }
