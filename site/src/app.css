.page { max-width: 100rem; margin-inline: auto; padding: 0 clamp(1rem, 2.5vw, 2rem) 4rem }
header { display: flex; flex-wrap: wrap; align-items: center; justify-content: space-between; gap: 0.5rem 1rem; margin-bottom: 1rem; padding-block: 0.8rem; border-bottom: 1px solid var(--border) }
h1 { font-size: 1.5rem; color: var(--primary-text) }
main { display: grid; grid-template-columns: minmax(0, 1fr); gap: 2rem }

.workspace { display: grid; grid-template-columns: 19.5rem minmax(0, 1fr); align-items: start; gap: 2rem }

/* In one column, the fields go below the answer and the room. */
@media screen and (width < 56rem) {
  .workspace { grid-template-columns: minmax(0, 1fr) }
  main { display: contents }
  main > :global(:is(.verdict, .room)) { order: -1 }
}

@media print {
  .page { padding: 0 }
  .workspace { display: block }
  .page :global(:is(aside, .toolbar)) { display: none }
}
