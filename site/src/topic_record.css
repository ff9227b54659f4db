.viewpoint { border-color: color-mix(in srgb, var(--tone) 35%, var(--card)); background: color-mix(in srgb, var(--tone) 7%, var(--card)) }
.viewpoint.to-come { border: 1px dashed var(--tone); background: none }
.verdict { display: flex; align-items: center; gap: .4rem; color: var(--tone); font-size: .875rem; font-weight: 600 }
.to-come .verdict { color: var(--muted-foreground) }
.featured { padding-top: .6rem; border-top: 1px solid color-mix(in srgb, var(--tone) 25%, transparent) }
.catch-up { margin-top: auto; justify-content: space-between }
.read-box {
  display: flex; align-items: center; gap: .5rem; min-height: 2.75rem; padding-inline: .85rem;
  border: 1px solid var(--input); border-radius: var(--radius); background: var(--card);
  font-weight: 600; white-space: nowrap; cursor: pointer;
}
.every-talk { margin-top: .5rem }
.every-talk > li { flex-wrap: wrap; align-items: center; gap: .5rem 1rem }
.every-talk > li > :first-child { flex: 1 1 18rem }
.every-talk .read-box { min-height: 2.25rem; padding-inline: .6rem; font-size: .9rem }
.watched { display: block; color: var(--heard); font-weight: 600 }
.presence { justify-content: center }
@media (width >= 48rem) { .presence { min-width: 6.5rem } }
