.replay { margin: 0 0 1.6rem }
.controls { display: flex; flex-wrap: wrap; align-items: center; gap: 0.4rem 0.9rem; margin-bottom: 0.6rem }
.controls button { width: 5.5rem }
.controls input { flex: none; width: 9rem }
.controls p { display: block; flex: 1 1 18rem; align-content: center; min-height: 2.6em; line-height: 1.3 }
figcaption { color: var(--muted-foreground); font-size: 0.8rem }

.chapters { margin: 0; padding: 0 0 0 0.4rem; list-style: none }

.chapter { position: relative; padding: 0 0 1.1rem 1.2rem; border-left: 2px solid var(--rule) }
.chapter.ending { padding-bottom: 0; border-color: transparent }

.chapter::before {
  content: "";
  position: absolute;
  top: 0;
  left: -7px;
  width: 12px;
  height: 12px;
  border-radius: 50%;
  background: var(--primary);
}

h3 { margin: 0; font-size: 1.1rem; line-height: 0.8rem }
p { margin: 0 }
.summary { margin-top: 0.45rem }

.move {
  display: grid;
  grid-template-columns: 6.5rem minmax(0, 1fr);
  align-items: center;
  gap: 0.4rem 0.9rem;
  margin-top: 0.6rem;
  padding: 0.6rem 0.8rem;
  border: 1px solid var(--rule);
  border-radius: 6px;
  background: var(--card);
}

.faces { display: flex; align-items: center; justify-content: center; gap: 0.2rem; color: var(--title-ink) }
.faces :global(.face + .face) { margin-left: -1.6rem; box-shadow: 0 0 0 2px var(--card) }
.nobody { border: 1.5px dashed var(--input); background: none }

h4 { margin: 0; color: var(--title-ink); font: italic 700 1.02rem var(--font-heading) }

@media (max-width: 34rem) {
  .move { grid-template-columns: minmax(0, 1fr) }
  .faces { justify-content: start }
}

@media print {
  .controls { display: none }
}
