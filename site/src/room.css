header { justify-content: space-between }
.tables { display: grid; gap: 1.25rem; grid-template-columns: repeat(auto-fill, minmax(clamp(5.5rem, 12vw, 9.5rem), 1fr)) }
figure { display: grid; justify-items: center; gap: .25rem; margin: 0 }
svg { width: 100%; max-width: 7.5rem }
figcaption { color: var(--foreground); font-size: .875rem; font-weight: 600; white-space: nowrap }
figcaption.muted { color: var(--muted-foreground); font-weight: 400 }
.top { fill: var(--muted); stroke: var(--border) }
text { fill: var(--foreground); font: 700 20px var(--font-sans); text-anchor: middle; dominant-baseline: central }
.seat { fill: var(--tone) }
