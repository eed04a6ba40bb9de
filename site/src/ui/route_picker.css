.picker { padding: 0 0.7rem 0.55rem; font-size: 0.9rem; }
.heads, .hint { margin: 0; color: var(--muted-foreground); }
.heads { display: flex; justify-content: space-between; padding: 0.3rem 0; font-size: 0.8rem; }
.hint, .link { padding-top: 0.4rem; }

.pile {
  display: grid;
  grid-template-columns: 1.3rem 1fr 2.3rem 2.3rem;
  gap: 0.3rem;
  align-items: center;
  min-height: 2.9rem;
  border-top: 1px solid var(--border);
}

.pile b { font-size: 1.1rem; }
.suggested b { color: var(--primary-text); }
.pile button { padding-inline: 0; }
.pile button[aria-pressed="true"] { background: var(--sea); color: #06222b; }
.effect { display: grid; padding-block: 0.15rem; line-height: 1.35; }
.effect small:not(.good, .bad) { color: var(--muted-foreground); }
