.cover {
  display: flex;
  flex-wrap: wrap;
  align-items: center;
  gap: 0.75rem 1.5rem;
  padding: 0.9rem max(1.5rem, 50vw - 44.5rem);
  border-bottom: 4px double var(--gold);
  background:
    repeating-linear-gradient(0deg, #fff1 0 1px, transparent 1px 3px),
    repeating-linear-gradient(90deg, #0002 0 1px, transparent 1px 3px),
    var(--cloth);
}

hgroup { flex: 1 1 18rem }
h1 { margin: 0; color: var(--gold); font-size: 1.7rem; letter-spacing: 0.01em }
hgroup p { margin: 0; color: #dfe3f5 }

.commands { gap: 0.25rem }
.commands > :global(button) { color: #fff }
.commands > :global(button:disabled) { color: #9ba4cc; opacity: 1 }
.commands > :global(.ghost:is(:hover, [aria-expanded="true"]):enabled) { background: #fff2 }
.commands > :global(button:focus-visible) { outline-color: var(--gold) }

.commands > .gold:enabled { background: var(--gold); color: var(--cloth); font-weight: 600 }
.commands > .gold:enabled:hover { background: #f8d67e }
.commands > .gold:disabled { background: #fff1 }
.gold { margin-left: 0.5rem }

@media (max-width: 34rem) {
  .cover { gap: 0.5rem; padding: 0.7rem 1rem }
  h1 { font-size: 1.4rem }
  .commands { flex: 1; gap: 0; margin-left: -0.5rem }
  .commands > :global(button) { padding-inline: 0.55rem }
  .gold { margin-left: auto }
}
