.help { width: min(50rem, 100%); max-width: calc(100vw - 1.5rem); }
h2 { outline: none; }
h3 { margin: 0.8rem 0 0.2rem; font-size: 0.95rem; }
p, li { margin: 0.25rem 0; }
ol { margin: 0; padding-left: 1.2rem; }
.columns { --column-width: 19rem; --gap: 0 2rem; margin: 0; }
.entry { display: flex; justify-content: space-between; gap: 0.5rem; }
.swatch::before { content: ""; display: inline-block; width: 0.7rem; height: 0.7rem; margin-right: 0.4rem; border-radius: 2px; background: var(--ore); }
