.finder { display: flex; align-items: center; gap: 0.6rem; white-space: nowrap }
.progress { display: grid; flex: 1; min-width: 0; line-height: 1.3 }
progress { width: 100% }
