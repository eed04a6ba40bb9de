.lab-table { max-height: 100%; }
.change { margin-right: 0.2rem; color: var(--muted-foreground); }
