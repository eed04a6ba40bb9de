.record { width: min(32rem, 100%); }
h3 { margin: 0.9rem 0 0; font-size: 0.95rem; }
form { gap: 0.5rem; }
form p { margin: 0; font-size: 0.9rem; }
.grades { display: grid; grid-template-columns: auto 1fr; gap: 0.2rem 1rem; margin: 0.6rem 0 0; }
.grades dt { margin: 0; font-weight: 400; color: var(--muted-foreground); }
.grades dd { margin: 0; text-align: right; }
.places { margin: 0.3rem 0 0; padding: 0; list-style: none; }
.places li { display: flex; flex-wrap: wrap; justify-content: space-between; gap: 0 1rem; margin: 0; padding: 0.35rem 0; border-top: 1px solid var(--border); }
.blend { display: grid; }
del { opacity: 0.55; }
del :global(span) { text-decoration: line-through; }
.fields { display: grid; grid-template-columns: repeat(3, minmax(0, 1fr)); gap: 0.6rem; }
input:invalid { border-color: var(--bad); }
.withdraw { margin-inline-end: auto; }
