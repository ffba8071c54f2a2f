.tools { display: flex; flex-wrap: wrap; align-items: start; justify-content: space-between; gap: 0.5rem; margin-bottom: 0.8rem }
.chips { display: flex; flex-wrap: wrap; gap: 0.35rem }

.chips button {
  height: auto;
  max-width: 100%;
  border: 1px solid var(--title-line);
  border-radius: 1rem;
  background: none;
  color: var(--title-ink);
  white-space: normal;
}

.chips button:hover { background: var(--card) }
.chips button[aria-pressed="true"] { background: var(--title-ink); color: var(--paper) }

.tally { margin-top: 1rem; padding-top: 0.7rem; border-top: 1px solid var(--rule) }

header {
  display: flex;
  align-items: center;
  gap: 0.5rem;
  margin-left: -0.45rem;
  color: var(--title-ink);
  font: italic 700 1.5rem var(--font-heading);
}

.facts { margin: 0 0 0.6rem; color: var(--muted-foreground) }

.remark { margin: 0 0 0.6rem }
.person { --face-size: 1.75rem; display: flex; align-items: center; gap: 0.5rem }
input[type="number"] { width: 5rem; min-height: 1.9rem; height: 1.9rem }

.share { display: flex; align-items: center; gap: 0.5rem; min-width: 13rem }
.track { position: relative; flex: 1; height: 0.8rem }
.bar { display: block; height: 100%; border-radius: 2px; background: var(--title-line); transition: width 0.3s }
.bar.in_line { opacity: 0.5 }
.bar.out { background: repeating-linear-gradient(135deg, var(--input) 0 2px, var(--rule) 2px 5px); opacity: 0.7 }
.mark { position: absolute; inset-block: -0.25rem; border-left: 1.5px solid var(--foreground) }
.percent { width: 2.5rem; color: var(--muted-foreground); text-align: end; font-variant-numeric: tabular-nums }

.standing.winning { color: var(--title-ink); font-weight: 700 }
.standing.waiting { color: var(--warning); font-weight: 700 }
.standing.out { color: var(--muted-foreground) }
.history { margin-top: 0.6rem }

@media (max-width: 34rem) {
  input[type="number"] { width: 4rem }
  .tally :global(.numeric + *) { padding-inline-start: 0 }
  .standing { font-size: 0.8rem }
}
