aside { position: sticky; top: 0; display: flex; flex-direction: column; max-height: 100dvh }
.topics { flex: none; margin: 0 0.25rem }
.topics :global([role="tab"]) { flex: 1; justify-content: center }
.form { margin: 0; padding: 1rem 0.25rem; overflow-y: auto; scrollbar-width: thin }
.form :global(label + .note) { margin-top: -0.5rem }
