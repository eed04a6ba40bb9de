.panels { display: flex; flex-direction: column; min-height: 0; }
.panels > :global([role="tablist"]) { flex: none; }
.panel { flex: 1; position: relative; margin: 0; padding: 0.6rem 0 1rem; overflow-y: auto; }
