.console { display: flex; flex-direction: column; min-height: 100dvh; }
main { display: flex; flex: 1; flex-direction: column; min-height: 0; }
.desk { display: grid; gap: 0 1.25rem; padding: 0.25rem 1rem 0; }
.desk > :global(*) { min-width: 0; }

@media (min-width: 860px) {
  .desk { grid-template-columns: 26.5rem 1fr; }
}

/* On a screen that's tall enough, the picture stays put and the panels scroll. */
@media (min-width: 860px) and (min-height: 820px) and (max-aspect-ratio: 21/10) {
  .console { height: 100dvh; }
  .desk { flex: 1; min-height: 0; grid-template-rows: minmax(0, 1fr); }
}
