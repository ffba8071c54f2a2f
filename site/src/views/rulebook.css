h2 { margin: 0 0 0.25rem; font-size: 1.3rem }

.article { padding-top: 0.45rem; margin-top: 0.6rem; border-top: 1px solid var(--rule); outline: none }
.article > header { display: flex; align-items: center; justify-content: space-between; min-height: 1.9rem }

h3 { display: flex; align-items: center; gap: 0.55rem; margin: 0; font-size: 1.05rem }

.numeral {
  display: grid;
  place-items: center;
  width: 1.35rem;
  height: 1.35rem;
  border-radius: 50%;
  background: var(--cloth);
  color: var(--gold);
  font: 700 0.75rem var(--font-sans);
}

.clause {
  display: grid;
  flex: 1;
  grid-template-columns: 1.55rem minmax(0, 1fr) auto;
  align-items: start;
  gap: 0.35rem;
  padding-block: 0.2rem;
  line-height: 1.75rem;
}

.number { color: var(--muted-foreground); font-size: 0.8rem; text-align: start }

.blank {
  display: inline-block;
  field-sizing: content;
  width: auto;
  max-width: 100%;
  height: 1.55rem;
  min-height: 0;
  padding: 0 0.3rem;
  border: 0;
  border-bottom: 1.5px solid var(--primary-text);
  border-radius: 3px 3px 0 0;
  background: color-mix(in oklab, var(--primary-text) 9%, var(--paper));
  box-shadow: none;
  color: var(--primary-text);
  font-weight: 600;
  line-height: 1.4rem;
  text-overflow: ellipsis;
  appearance: none;
}

select.blank { cursor: pointer }
input.blank { min-width: 2.9rem }
.blank:hover { background: color-mix(in oklab, var(--primary-text) 18%, var(--paper)) }

.effect { display: block; color: var(--muted-foreground); font-size: 0.78rem; line-height: 1.3 }

.rulebook :global(.default) {
  margin: 0.1rem 0 0 1.9rem;
  color: var(--muted-foreground);
  font-size: 0.85rem;
  font-style: italic;
}

.rulebook :global(.priorities) { gap: 0.3rem; min-height: 0; margin-block: 0.15rem }
.rulebook :global(.priorities > li) { padding: 0 0 0 0.2rem; gap: 0.2rem; border-color: var(--rule) }
:global(.priorities) .sentence { padding-block: 0.27rem; line-height: 1.2rem }
