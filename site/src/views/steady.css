/* steady.stet says why none of these may move a field. */
@media screen {
  /* Longer results may bring a scrollbar, which would shift everything sideways. */
  :global(html) { scrollbar-gutter: stable }

  /* The rulebook stays put once the cover is out of sight, so only a tally needs any more held. */
  .frame { --held: min(var(--scrolled), 10rem); min-height: calc(100dvh + var(--held)) }
  .frame:has(:global(.tally)) { --held: var(--scrolled) }

  /* The desk takes the spare room, since the rulebook only stays in view for as far as that goes. */
  .frame { display: grid; grid-template: auto 1fr / minmax(0, 1fr) }
  .frame > :global(.desk) { width: 100% }
  .frame > :global(.desk:has(> .alert)) { grid-template-rows: auto 1fr }
}

.steady-line { container-type: inline-size }

@container (width < 38rem) {
  .steady-line > span { display: block }
}

.steady-cell { contain: size; display: grid; align-content: center; min-width: 7.5rem; height: 1.9rem; line-height: 1.1; white-space: normal }

@media (max-width: 34rem) {
  .steady-cell { min-width: 5.75rem }
}
