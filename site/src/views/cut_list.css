.note { max-width: 48rem }
.cuts { background: var(--card) }
.cuts :global(td:first-child) { font-weight: 650 }

@media print { button { display: none } }
