.bulletin {
  display: flex;
  flex: none;
  flex-wrap: wrap;
  align-items: center;
  gap: 0.3rem 0.7rem;
  min-height: 3rem;
  padding: 0.35rem 1rem;
  border-bottom: 1px solid var(--border);
  background: var(--card);
}

p { margin: 0; }
.result { display: flex; align-items: center; gap: 0.4rem; color: var(--sea); font-weight: 600; }
.lost-save { display: flex; flex-basis: 100%; align-items: center; gap: 0.7rem; color: var(--notice); font-weight: 600; }
.item { width: auto; padding: 0.25rem 0.7rem; border-radius: 1rem; background: #f5c4511f; color: var(--notice); font-weight: 600; text-align: left; }
.item.grave { background: #ff807824; color: var(--bad); }

/* From this width the top bar is one row, so the bulletin can stay in sight under it. */
@media (min-width: 1240px) {
  .bulletin { position: sticky; top: 3.375rem; z-index: 4; }
}
