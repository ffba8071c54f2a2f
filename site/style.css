@import "stet/look";

@palette { color: #2f4491; gray: warm }

:root {
  --font-heading: "Iowan Old Style", "Palatino Linotype", Palatino, Georgia, "Liberation Serif", serif;
  --cloth: #1d2a5b;
  --gold: #f0c352;
  --paper: #fbf7ec;
  --table: #efe8d6;
  --rule: #dfd5bd;
  --photo-border: #fff;
  --title-lightness: 0.45;
  background: var(--table);
}

@media screen and (prefers-color-scheme: dark) {
  :root {
    --paper: #1f1e25;
    --table: #141318;
    --rule: #3a3842;
    --photo-border: #e9e3d4;
    --title-lightness: 0.82;
  }
}

/* Each title has a hue of its own, and these two follow it. */
[style*="--hue"] {
  --title-ink: oklch(var(--title-lightness) 0.12 var(--hue));
  --title-line: oklch(0.67 0.14 var(--hue));
}

body { background: none }
h2, h3 { font-family: var(--font-heading) }

.desk {
  display: grid;
  grid-template-columns: 24rem minmax(0, 1fr);
  align-items: start;
  gap: 1.25rem;
  max-width: 92rem;
  margin-inline: auto;
  padding: 1.25rem 1.5rem 3rem;
}

.desk > .alert { grid-column: 1 / -1 }

.sheet {
  --background: var(--paper);
  --row-background: var(--paper);
  min-width: 0;
  overflow-wrap: anywhere;
  padding: 1.1rem 1.35rem 1.5rem;
  border-radius: 4px;
  background: var(--paper);
  box-shadow: 0 1px 3px #0002;
}

/* The rulebook stays in view while a long list of handovers scrolls past it. It leaves room for the
   desk's padding, which would otherwise push it up at the end of the page. */
.beside { position: sticky; top: 1rem; max-height: calc(100dvh - 4.25rem); overflow-y: auto }

@media (max-width: 62rem) {
  .desk { grid-template-columns: minmax(0, 1fr); padding: 0.6rem 0.5rem 2rem }
  .sheet { padding-inline: 0.85rem }
}

.face {
  display: inline-block;
  flex: none;
  width: var(--face-size, 2.25rem);
  height: var(--face-size, 2.25rem);
  overflow: hidden;
  border-radius: 50%;
  background: oklch(0.87 0.08 var(--hue, 260));
}

.face svg { width: 124%; max-width: none; margin: -8% -12% 0 }

@keyframes appear {
  from { opacity: 0; translate: 0 0.5rem }
}

@media (prefers-reduced-motion: reduce) {
  * { animation: none !important; transition: none !important }
}

/* A printout is just the tab that's open. */
@media print {
  :root { color-scheme: light; --paper: #fff; --table: #fff }
  .cover, .beside, [role="tablist"], .choices, .rulings button { display: none !important }
  .desk { display: block; padding: 0 }
  /* If only its padding ran over, Chromium would move all the cards to a second sheet. */
  .sheet { padding-bottom: 0; box-shadow: none }
}
