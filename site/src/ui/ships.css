.ships { display: grid; grid-template-columns: repeat(auto-fill, minmax(min(22rem, 100%), 1fr)); gap: 0.6rem; align-items: start; }

.ship {
  display: grid;
  gap: 0.4rem;
  scroll-margin-top: 7rem;
  padding: 0.65rem 0.8rem;
  border: 1px solid var(--border);
  border-radius: var(--radius);
  background: var(--card);
}

.ship.off-grade { border-color: var(--bad); }
header { display: flex; align-items: start; justify-content: space-between; gap: 0.5rem; }
hgroup { display: flex; flex-flow: row wrap; align-items: baseline; gap: 0 0.6rem; }
h3, p, dl, dd { margin: 0; }
h3 { font-size: 1.05rem; }
hgroup p, .note { font-size: 0.9rem; color: var(--muted-foreground); }
.state.ready { color: var(--notice); font-weight: 600; }
.controls { display: flex; align-items: center; gap: 0.4rem; }
.go { margin-left: auto; }
.waiting { display: flex; gap: 1.1rem; padding-top: 0.4rem; border-top: 1px solid var(--border); line-height: 1.3; }
dt { font-size: 0.8rem; font-weight: 400; color: var(--muted-foreground); }
dd { font-weight: 600; }
.caption { margin-bottom: -0.35rem; font-size: 0.8rem; color: var(--muted-foreground); }
