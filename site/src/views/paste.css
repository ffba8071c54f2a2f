h2 { margin: 0 }
textarea { min-height: 9rem; max-height: 40vh }
.preview { max-height: 9rem; overflow-y: auto }
.preview p { margin: 0 0 0.25rem }
.titles { display: flex; flex-flow: row wrap; gap: 0.3rem 1rem; max-height: 9rem; overflow-y: auto }

/* A whole form's ballots would push the buttons out of sight. */
form:has(.titles) textarea { max-height: 9rem }
