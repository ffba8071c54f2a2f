.spread {
  display: grid;
  grid-template-columns: repeat(auto-fill, minmax(8.75rem, 1fr));
  gap: 1.5rem 1.1rem;
  margin: 0;
  padding: 0;
  list-style: none;
}

.award { position: relative; text-align: center }

.photo {
  position: relative;
  display: flex;
  align-items: end;
  justify-content: center;
  aspect-ratio: 100 / 100;
  overflow: hidden;
  margin-bottom: 0.6rem;
  border: 5px solid var(--photo-border);
  background: radial-gradient(circle at 50% 35%, oklch(0.94 0.05 var(--hue)), oklch(0.8 0.11 var(--hue)));
  box-shadow: 0 1px 2px #0003, 0 5px 12px -4px #0004;
  rotate: -1deg;
  transition: rotate 0.2s, scale 0.2s;
}

.award:nth-child(even) .photo { rotate: 1.2deg }
.award:nth-child(3n) .photo { rotate: 0.3deg }

.photo :global(.portrait) { flex: none; width: 86%; animation: appear 0.4s }
.photo:has(:global(.portrait + .portrait)) :global(.portrait) { width: 70%; margin-inline: -12% }
.photo:has(:global(.portrait + .portrait + .portrait)) :global(.portrait) { width: 54% }

.vacant .photo { border: 2px dashed var(--input); background: none; box-shadow: none }

.stamp {
  position: absolute;
  inset: auto 0 0;
  padding: 0.15rem;
  background: #26243ad9;
  color: #fff;
  font-size: 0.7rem;
  font-weight: 700;
  letter-spacing: 0.06em;
  text-transform: uppercase;
}

.stamp.urgent { background: var(--gold); color: #26243a }

h3 { margin: 0; color: var(--title-ink); font-size: 1.08rem; font-style: italic; line-height: 1.15 }
p { margin: 0 }
.name { margin-top: 0.2rem; font-weight: 600; line-height: 1.25 }
.vacant .name { color: var(--muted-foreground) }
.caption { margin-top: 0.1rem; color: var(--muted-foreground); font-size: 0.78rem; line-height: 1.3 }
.made-up { margin-top: 0.3rem }

/* The title's button covers its whole card. */
h3 button { position: static; display: inline; padding: 0; background: none; color: inherit; font: inherit; text-align: center }
h3 button::after { content: ""; position: absolute; inset: 0 }
.award:hover .photo { rotate: 0deg; scale: 1.04 }
.award:hover h3 button { text-decoration: underline }

header { display: flex; flex-wrap: wrap; align-items: center; gap: 0 0.25rem; margin-bottom: 0.7rem }
.commands { display: flex; flex-wrap: wrap; gap: 0 0.25rem }
.standing-line { flex: 1 1 20rem; color: var(--muted-foreground) }
.was { margin-top: 0.2rem; font-size: 0.78rem; animation: appear 0.4s }
mark { display: inline-block; padding: 0.1em 0.35em; border-radius: 3px; background: var(--selected); color: var(--primary-text); font-weight: 600 }

@media print {
  .commands, mark { display: none }
  .award { break-inside: avoid; print-color-adjust: exact }
}
