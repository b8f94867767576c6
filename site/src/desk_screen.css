.with-owner, .lane { padding: .875rem; border-radius: calc(var(--radius) + .5rem) }
.with-owner { --gap: .75rem; background: color-mix(in srgb, var(--estimate-color) 14%, transparent) }
.with-owner .tiles { grid-template-columns: repeat(auto-fit, minmax(min(20rem, 100%), 1fr)); align-items: stretch }
.lanes { display: grid; grid-template-columns: repeat(auto-fit, minmax(min(17rem, 100%), 1fr)); gap: 1rem }
.lane { display: grid; grid-template-columns: minmax(0, 1fr); align-content: start; gap: .75rem; background: var(--muted) }
.lane h2 { display: flex; align-items: center; justify-content: space-between; margin: 0; font-size: 1rem }

.job-card { display: grid; grid-template-columns: minmax(0, 1fr); gap: .625rem; padding: 1rem; color: inherit; text-decoration: none }
.job-card:hover { border-color: var(--primary) }
.job-card .row { --gap: .25rem .625rem }
.job-card .typed { display: -webkit-box; -webkit-box-orient: vertical; -webkit-line-clamp: 3; overflow: hidden }
.amount { font-size: 1.125rem }

/* The owner can approve this without leaving the desk, so unlike the trouble it's never cut short. */
.work { padding: .5rem .75rem; border-radius: var(--radius); background: var(--muted); white-space: pre-line; overflow-wrap: anywhere }
.work small { display: block; color: var(--muted-foreground) }
