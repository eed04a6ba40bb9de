.tag {
  display: inline-block;
  min-width: 2.4rem;
  padding: 0 0.3rem;
  border-radius: 4px;
  background-color: var(--ore);
  color: #160d08;
  font-weight: 700;
  text-align: center;
}

.levels { display: inline-flex; gap: 0.65rem; white-space: nowrap; }
.levels small { color: var(--muted-foreground); }
.miss, .miss small { color: var(--bad); font-weight: 600; }
