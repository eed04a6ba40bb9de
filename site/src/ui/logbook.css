.log { margin: 0; padding: 0; list-style: none; }
li { display: grid; grid-template-columns: 5.5rem 1fr; margin: 0; padding: 0.3rem 0; border-bottom: 1px solid var(--border); }
time { color: var(--muted-foreground); }
.surprise span { color: var(--sea); font-weight: 600; }
