.reach { background: var(--card) }
.reach h2 { margin: 0; font-size: 1.1rem; overflow-wrap: anywhere }
.reach > p > strong { font-size: 1.75rem; line-height: 1 }
.reach progress { width: 100% }
.open-registers p { margin: .25rem 0 0 }
