.screening { --gap: .6rem; padding: 1rem; border: 1px solid var(--border); border-radius: var(--radius); background: var(--card); overflow-wrap: anywhere }
.screening hgroup { flex: 1 1 20rem }
.screening h3 { margin: 0; font-size: 1.1rem }
.replays { margin: 0; padding: 0; list-style: none }
.replays strong { margin-inline-end: .35rem; font-variant-numeric: tabular-nums }
.replays small { white-space: nowrap }
