.gauges { display: grid; gap: 0.1rem; }
.gauge { display: grid; grid-template-columns: 5.6rem 1fr 3.9rem 4.5rem; gap: 0.4rem; align-items: center; }
.gauge strong, .gauge small { text-align: right; white-space: nowrap; }
.gauge small { color: var(--muted-foreground); }
.miss strong { color: var(--bad); }

.track {
  position: relative;
  height: 6px;
  border-radius: 3px;
  background: linear-gradient(90deg, #ff807838 50%, #62d29a45 50%);
}

.track::before { content: ""; position: absolute; inset: -3px auto -3px 50%; border-left: 1px solid var(--muted-foreground); }

.track i {
  position: absolute;
  top: -2px;
  width: 10px;
  height: 10px;
  margin-left: -5px;
  border-radius: 50%;
  background: var(--good);
  transition: left 0.5s;
}

.miss i { background: var(--bad); }
.bands { display: flex; height: 1.35rem; overflow: hidden; border-radius: 4px; background: var(--muted); }

.bands span {
  overflow: hidden;
  background-color: var(--ore);
  box-shadow: inset -1px 0 var(--card);
  color: #160d08;
  font-size: 0.8rem;
  font-weight: 700;
  line-height: 1.35rem;
  text-align: center;
}
