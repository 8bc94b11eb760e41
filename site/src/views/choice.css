.choice { display: flex; align-items: start; gap: 0.6rem; width: 100%; padding: 0.55rem 0.7rem; border: 1px solid var(--border); border-radius: var(--radius); background: var(--card); cursor: pointer }
.choice:has(:checked) { border-color: var(--primary-text) }
input { flex: none; margin-top: 0.15rem }
span { display: grid; font-weight: 550 }
small { color: var(--muted-foreground); font-weight: 400 }
