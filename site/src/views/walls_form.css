.wall { display: grid; gap: 0.6rem; padding: 0.6rem 0.9rem 0.9rem; border: 1px solid var(--border); border-radius: var(--radius); background: var(--card) }
.opening-fields { display: grid; gap: 0.4rem; padding-inline-start: 0.7rem; border-inline-start: 2px solid var(--border) }
.heading { display: flex; align-items: center; justify-content: space-between; margin-bottom: -0.4rem }
h3 { font-size: 1rem }
h4 { font-size: 0.875rem }
.link { min-height: 0; font-size: 0.8125rem }
.stack { outline: none }
