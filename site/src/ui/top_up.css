.top-up { display: flex; align-items: center; gap: 0.4rem; }
p { margin: 0; }
.left { flex: 1; font-size: 0.9rem; }
form { display: grid; gap: 0.4rem; padding: 0.5rem 0.6rem; border: 1px solid var(--border); border-radius: 6px; font-size: 0.9rem; }
.fields { display: flex; flex-wrap: wrap; align-items: center; gap: 0.4rem 0.8rem; }
label { display: flex; flex: 1; align-items: center; gap: 0.4rem; }
input { flex: 1; width: 5rem; }
footer { margin: 0; }
