.results { padding-top: 0.6rem; outline: none }
.results :global([role="tabpanel"]) { padding-top: 1rem }
.notice { margin: 0 0 0.9rem; font-weight: 600 }
.printed { margin: 0 0 0.6rem; font: 700 1.5rem var(--font-heading) }
[data-screen] { font: 700 1.05rem var(--font-heading) }

@media (max-width: 34rem) {
  .results :global([role="tablist"]) { justify-content: space-between; gap: 0 }
  [data-screen] { font-size: 0.95rem }
}

/* On a screen, the tab is the heading. */
@media screen {
  .printed { display: none }
}
