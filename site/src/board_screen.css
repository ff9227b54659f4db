/* The whole card is its link's target. */
.summary-card { position: relative }
.summary-card:hover { border-color: var(--primary) }
.summary-card h2 a { color: inherit; text-decoration: none }
.summary-card h2 a::after { content: ""; position: absolute; inset: 0 }

.figure { color: var(--muted-foreground) }
.figure strong { color: var(--tone, var(--foreground)); font-size: 2.25rem; line-height: 1 }
.steps { display: grid; gap: .5rem; margin: 0; padding-inline-start: 1.25rem; list-style: decimal }
