.caption .tag { --tag: var(--picked); padding-block: 0.15em }
.sliver-key { margin-inline-start: 0.8em; white-space: nowrap }
.sliver-key span { color: var(--sliver) }

/* A border would change the frame's shape, and a drag relies on the drawing filling its width. */
.frame { position: relative; width: 100%; min-height: 14rem; overflow: hidden; outline: 1px solid var(--border); border-radius: var(--radius); background: var(--card) }

@media print {
  .caption, label, .frame :global(button) { display: none }

  /* The whole room is printed, however far it's zoomed in. */
  .frame :global(div) { scale: none !important; translate: none !important }
}
