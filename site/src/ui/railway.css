.track { stroke: #a08f84; stroke-opacity: 0.55; stroke-width: 1.5; }
.shed { fill: #39404a; stroke: #5b6572; }
.locomotive { fill: #f2ede6; }
.train text.number { fill: #22160f; font-weight: 700; }
.load { fill: var(--ore); }
.wagon { fill: #79818c; }
.wheels { stroke: #15100e; stroke-width: 5; stroke-linecap: round; stroke-dasharray: 0 12; }
