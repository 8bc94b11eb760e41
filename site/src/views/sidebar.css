aside { position: sticky; top: 0; display: flex; flex-direction: column; max-height: 100dvh }
.topics { flex: none; margin: 0 0.25rem }
.topics :global([role="tab"]) { flex: 1; justify-content: center }
.form { margin: 0; padding: 1rem 0.25rem; overflow-y: auto; scrollbar-width: thin }
.form :global(label + .note) { margin-top: -0.5rem }
.running-count { display: none }

@media (width < 56rem) {
  aside { position: static; max-height: none }
  .running-count { position: sticky; bottom: 0.75rem; display: block; align-self: end; padding: 0.4rem 1rem; border-radius: 2rem; background: var(--primary); color: var(--primary-foreground); font-weight: 650; pointer-events: none }
}
