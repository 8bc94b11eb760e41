.note { max-width: 48rem }
.cuts :global(td) { height: auto; padding-block: 0.35rem }
.cuts :global(td:first-child) { font-weight: 650 }

@media print { button { display: none } }
