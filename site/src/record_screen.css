.summary {
  display: grid; gap: .5rem; padding: clamp(1.25rem, 4vw, 2.5rem);
  border-radius: calc(var(--radius) * 2); background: var(--deep-green); color: #e9f2ec;
}
.summary h1 { margin: 0; color: #fff; font-size: clamp(1.6rem, 4vw, 2.5rem); line-height: 1.15 }
.summary p { font-size: 1.1rem }
.summary .who { color: #f0c770; font-size: .95rem; font-weight: 600 }
.jumps { --gap: .5rem; margin-top: .5rem }
.jumps a {
  display: inline-flex; align-items: center; gap: .4rem; padding: .45rem .9rem; border-radius: 1.25rem;
  background: #f0c770; color: var(--deep-green); font-weight: 600; text-decoration: none;
}
.privacy { flex-wrap: nowrap; max-width: none; --gap: .5rem; font-size: .9rem }
@media print { .summary, .summary h1, .summary .who { padding: 0; background: none; color: inherit } }
