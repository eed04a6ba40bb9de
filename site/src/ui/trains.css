.trains { display: flex; flex-direction: column; min-height: 0; }
header { display: flex; align-items: center; justify-content: space-between; min-height: 2.6rem; }
h2 { margin: 0; font-size: 1rem; }
ol { position: relative; display: grid; gap: 0.4rem; align-content: start; margin: 0; padding: 0 0 1rem; overflow-y: auto; list-style: none; outline: none; }
.train { margin: 0; scroll-margin-top: 7rem; border: 1px solid var(--border); border-radius: var(--radius); background: var(--card); }
.train.open { border-color: var(--muted-foreground); }
.train.urgent { border-color: var(--notice); }
.urgent .state { color: var(--notice); font-weight: 600; }

.summary {
  display: grid;
  grid-template-columns: auto 1fr auto;
  gap: 0.15rem 0.5rem;
  align-items: baseline;
  width: 100%;
  padding: 0.5rem 0.7rem;
  text-align: left;
}

.summary:disabled { opacity: 1; }
.summary small { font-weight: 400; color: var(--muted-foreground); }
.state { grid-column: 1 / 3; font-size: 0.9rem; color: var(--muted-foreground); }
.tons, .route, .grade { justify-self: end; }
.route, .grade { font-size: 0.9rem; }
.route { color: var(--sea); }
progress { display: block; width: calc(100% - 1.4rem); height: 4px; margin: 0 0.7rem 0.55rem; }

/* On a phone the ships come below the trains, so the list mustn't run on for long. */
@media (max-width: 859px) {
  ol { max-height: 30rem; margin-bottom: 0.5rem; }
}
