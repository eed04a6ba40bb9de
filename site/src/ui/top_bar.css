.top-bar {
  position: sticky;
  top: 0;
  z-index: 5;
  display: flex;
  flex-wrap: wrap;
  align-items: center;
  gap: 0.5rem 1.5rem;
  min-height: 3.375rem;
  padding: 0.3rem 1rem;
  background: var(--background);
  border-bottom: 1px solid var(--border);
}

h1 { margin: 0 auto 0 0; font-size: 1.05rem; }
h1 small { margin-left: 0.6rem; font-weight: 400; color: var(--muted-foreground); }
.clock, .tools { display: flex; align-items: center; gap: 0.6rem; }
time { min-width: 7.2rem; font-size: 1.3rem; font-weight: 650; }
.run { min-width: 6rem; }
.spent { display: grid; min-width: 6rem; margin: 0; line-height: 1.2; text-align: right; }
.spent strong { font-size: 1.15rem; }

/* On a phone, only the row with the clock stays in sight. */
@media (max-width: 640px) {
  .top-bar { top: -5.3rem; gap: 0.3rem 0.5rem; justify-content: space-between; }
  .tools, .planner { width: 100%; }
  .tools { gap: 0; }
  .clock { gap: 0.3rem; }
  time { min-width: 5.3rem; font-size: 1rem; }
  .run, .spent { min-width: 0; }
  .spent strong { font-size: 1rem; }
}
