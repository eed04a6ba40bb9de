fieldset { display: grid; gap: 0.3rem; }
label { width: 100%; }
.choice { display: flex; flex: 1; flex-wrap: wrap; justify-content: space-between; gap: 0 1rem; }
p { margin: 0; }
