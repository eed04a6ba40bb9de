.tally { margin: 0 0 0.6rem; color: var(--muted-foreground); }
.tally b { color: var(--foreground); }
.piles { display: grid; grid-template-columns: repeat(auto-fill, minmax(min(22rem, 100%), 1fr)); gap: 0.6rem; }
.pile { display: grid; align-content: start; padding: 0.65rem 0.8rem; border: 1px solid var(--border); border-radius: var(--radius); background: var(--card); }
header { display: flex; align-items: baseline; justify-content: space-between; margin-bottom: 0.45rem; }
h3 { margin: 0; font-size: 1.05rem; }
.doing { color: var(--muted-foreground); }
.pile p { margin: 0.3rem 0 0; }
.total, .layer { display: grid; grid-template-columns: 2.4rem 1fr auto; gap: 0.7rem; align-items: center; padding: 0.2rem 0; }
.total { border-bottom: 1px solid var(--border); font-weight: 600; }
.layer:hover { background: var(--muted); }
.tons { text-align: right; white-space: nowrap; }
.set-aside { color: var(--sea); }
