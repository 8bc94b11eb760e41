.note { max-width: 48rem }
.cuts :global(td) { height: auto; padding-block: 0.35rem }
.cuts :global(td:first-child) { font-weight: 650 }
.cuts .badge { margin: 0 }

/* On a phone each row is a card, whose first cell has no heading of its own. */
@media screen and (width < 40rem) {
  .cuts :global(td) { padding-block: 0.05rem }
  .cuts :global(td:first-child)::before { content: "Piece "; display: inline }
}

@media print { button { display: none } }
