.tools { display: flex; flex-wrap: wrap; align-items: start; justify-content: space-between; gap: 0.5rem }
.hint { margin: 0.6rem 0; color: var(--muted-foreground) }
.person { display: flex; align-items: center; gap: 0.3rem; min-width: 11rem; font-weight: 600 }
.person button { display: flex; flex: none; width: auto; padding: 0; border-radius: 50% }
select { width: 11rem; text-overflow: ellipsis }
