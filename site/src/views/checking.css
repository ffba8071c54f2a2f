.checking { outline: none }
section { display: grid; grid-template-columns: minmax(0, 1fr); gap: 0.5rem; margin-bottom: 0.9rem }

.unchecked {
  padding: 0.7rem 1rem;
  border: 1px solid var(--warning-mark);
  border-radius: 6px;
}

header { display: flex; flex-wrap: wrap; align-items: center; justify-content: space-between; gap: 0.5rem }
h2 { margin: 0; font-size: 1.15rem }
p { margin: 0 }
.chosen > button { justify-self: start }
.spelling { font-weight: 600; white-space: normal }
.picker { display: flex; flex-wrap: wrap; align-items: center; gap: 0.3rem 0.5rem }
.picker :global(input) { width: 14rem; min-height: 1.9rem; height: 1.9rem }
.section { display: block; padding: 0.3rem 0.5rem 0.1rem; color: var(--muted-foreground) }

@media (max-width: 34rem) {
  .unchecked { padding-inline: 0.7rem }
  .picker :global(input) { width: 7.5rem }
}
