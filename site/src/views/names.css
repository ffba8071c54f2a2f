.add-form { display: grid; grid-template-columns: minmax(0, 1fr) auto; gap: 0.3rem 0.4rem; width: 20rem; max-width: 100% }
.add-form p { grid-column: 1 / -1; margin: 0 }

/* A name reads as plain text until it's pointed at. */
.name-field { width: 100%; min-width: 0; padding-inline: 0.4rem; color: inherit; font: inherit; text-overflow: ellipsis }
.name-field:not(:hover, :focus) { border-color: transparent; background: none; box-shadow: none }
