#ties, .rulings { outline: none }

.ties {
  margin-bottom: 0.9rem;
  padding: 0.7rem 1rem 0.2rem;
  border: 1px solid var(--warning-mark);
  border-radius: 6px;
  background: var(--warning-soft);
}

.ties h2 {
  display: flex;
  align-items: center;
  gap: 0.4rem;
  margin: 0;
  color: var(--warning);
  font: 700 0.75rem var(--font-sans);
  letter-spacing: 0.06em;
  text-transform: uppercase;
}

.tie { display: flex; flex-wrap: wrap; align-items: start; gap: 0.5rem 1rem; padding-block: 0.4rem 0.7rem }
.tie + .tie { padding-top: 0.7rem; border-top: 1px dashed var(--warning-mark) }
.asking { flex: 1 1 15rem }
h3 { margin: 0; font-size: 1.15rem }
p { margin: 0 }
.asking p { color: var(--muted-foreground); font-size: 0.85rem }

.choices { display: grid; flex: 2 1 28rem; grid-template-columns: repeat(auto-fit, minmax(13rem, 1fr)); gap: 0.5rem }

.choice {
  --face-size: 2.6rem;
  justify-content: start;
  gap: 0.6rem;
  height: auto;
  padding: 0.4rem 0.6rem;
  text-align: start;
  white-space: normal;
  border: 1px solid var(--rule);
  background: var(--card);
}

.choice:hover { border-color: var(--title-line) }
.choice[aria-pressed="true"] { border-color: var(--primary); box-shadow: 0 0 0 2px var(--primary) }
small { display: block; color: var(--muted-foreground); font-weight: 400; line-height: 1.25 }

.rulings { margin-top: 1.5rem; padding-top: 0.9rem; border-top: 1px solid var(--rule) }
.rulings h2 { margin: 0 0 0.3rem; font-size: 1.1rem }
ul { margin: 0; padding: 0; list-style: none }
li { display: flex; align-items: center; justify-content: space-between; gap: 1rem; padding-block: 0.25rem }
.lapsed span { color: var(--muted-foreground); text-decoration: line-through }
