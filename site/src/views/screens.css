.results { padding-top: 0.6rem; outline: none }
.results :global([role="tabpanel"]) { padding-top: 1rem }
.notice { margin: 0 0 0.9rem; font-weight: 600 }
[data-screen] { font: 700 1.05rem var(--font-heading) }

@media (max-width: 34rem) {
  .results :global([role="tablist"]) { justify-content: space-between; gap: 0 }
  [data-screen] { font-size: 0.95rem }
}
