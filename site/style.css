@import "stet/look";

@palette { color: #14654b; gray: warm }

:root {
  --font-size: 16px;
  --font-heading: "Iowan Old Style", Charter, "Palatino Linotype", Georgia, serif;
  --deep-green: #0f3d2e;
  --gold: #e3a72f;
  --heard: light-dark(#17714f, #6cc79c);
  --missed: light-dark(#b4431d, #f39a72);
}

/* The frames */
.brand, .wordmark { font-family: var(--font-heading); font-weight: 700 }
.logo { width: 2rem; height: 1.25rem; flex: none; fill: var(--primary) }
.logo circle + circle { fill: var(--gold); opacity: .8 }
.account-link { --gap: .5rem; color: inherit; text-decoration: none }
.back-link { display: inline-flex; align-items: center; gap: .3rem; margin-bottom: .5rem; text-decoration: none }
.password-form { max-width: 28rem }

.porch { display: grid; min-height: 100dvh; grid-template-columns: 1fr 1fr }
.porch > aside {
  display: grid; align-content: center; gap: 1.5rem; padding: clamp(1.5rem, 6vw, 6rem);
  background: var(--deep-green); color: #e9f2ec; font-size: 1.125rem;
}
.porch .logo { fill: #7cc7a4 }
.porch .wordmark { display: flex; align-items: center; gap: .75rem; font-size: 1.25rem }
.porch .motto { font: 700 clamp(1.75rem, 4vw, 3.25rem) / 1.1 var(--font-heading) }
.porch > main { width: min(100%, 28rem); margin: auto; padding: 1.5rem }
@media (width < 48rem) {
  .porch { grid-template: auto 1fr / 1fr }
  .porch > aside { gap: .75rem; font-size: 1rem }
  .porch > main { margin-top: 0 }
}

.card > header, .card > p, .porch > aside > p { margin: 0 }

/* Signing in */
.sign-in { width: 100%; margin-inline: auto }
.signed-out { visibility: hidden }
.sign-in-again { width: 26rem; border: 0; background: none; box-shadow: none }
.sign-in-again[open] { display: grid; gap: 1rem }
.sign-in-again > .row { order: -1 }
.sign-in-again::backdrop { background: var(--background) }

/* A topic, and its viewpoints side by side */
.topic { padding: clamp(1rem, 2.5vw, 1.5rem); overflow-wrap: anywhere; scroll-margin-top: 4.5rem }
.topic .alert { max-width: none }
.topic > header { display: flex; flex-wrap: wrap; align-items: center; gap: .75rem 1rem }
.topic > header hgroup { flex: 1 1 12rem }
.topic > header h2 { font: 700 1.5rem / 1.2 var(--font-heading) }
.viewpoints { display: grid; gap: .75rem; grid-template-columns: repeat(auto-fit, minmax(min(100%, 15rem), 1fr)) }
.viewpoint {
  display: flex; flex-direction: column; gap: .6rem; padding: 1rem;
  border: 1px solid var(--border); border-radius: var(--radius);
}
.viewpoint > p { margin: 0 }
.viewpoint h3 { margin: 0; font-size: 1.1rem }
.question { font: italic 1.1rem / 1.4 var(--font-heading); max-width: 48rem }
.add-talk { margin-top: auto; align-self: start }

/* Talks */
.talks { margin: 0; padding: 0; list-style: none }
.talks > li { display: flex; align-items: start; gap: .5rem; padding-block: .6rem; border-top: 1px solid var(--border) }
.talks > li > :first-child { flex: 1 }
.talk-text { display: grid; gap: .1rem }
.talk-text strong { font-weight: 600 }
.talk-text small { color: var(--muted-foreground) }
.lead-in { display: block; margin-bottom: .15rem; color: var(--muted-foreground); font-weight: 600 }
.transcript { display: inline-flex; align-items: center; gap: .25rem; font-size: .875rem }

/* Forms in dialogs */
dialog:has(> form) { width: 36rem; text-align: start }
.field-row { display: grid; gap: 1rem; grid-template-columns: repeat(auto-fit, minmax(8.5rem, 1fr)) }
.viewpoint-fields { --gap: .5rem }
.viewpoint-fields .row > div { flex: 1 }
.viewpoint-fields input { width: 100% }
.viewpoint-fields > button { justify-self: start; align-self: start }
.member-list { min-height: 12rem; max-height: 45dvh }
footer > .delete { margin-inline-end: auto }

/* Where someone stands. Each of these classes sets the tone that a tile, an arc or a badge uses. */
.heard, .caught_up { --tone: var(--heard) }
.missed, .one_side { --tone: var(--missed) }
.some_sides { --tone: light-dark(#d69a12, #e8bd5e) }
.no_side { --tone: light-dark(#6f3f84, #c9a2dc) }
.to-come, .waiting { --tone: light-dark(#8b9591, #98a39e) }
.badge.standing { border-color: transparent; background: color-mix(in srgb, var(--tone) 12%, var(--card)); color: color-mix(in srgb, var(--tone) 60%, var(--foreground)); font-size: .85rem; font-weight: 600 }

.ring { display: grid; place-items: center; flex: none; width: 3.75rem; font-weight: 700 }
.ring > * { grid-area: 1 / 1 }
.ring svg { width: 100%; rotate: -90deg }
.ring circle { fill: none; stroke: var(--tone); stroke-width: 5; transition: stroke .4s }
.ring .missed { stroke-width: 1.5 }
.ring .to-come { stroke-width: 1.5; opacity: .5 }

.standing-bar { display: flex; gap: 2px; height: 1rem; overflow: hidden; border-radius: .5rem; print-color-adjust: exact }
.standing-bar > * { min-width: .25rem; background: var(--tone) }
.legend { display: flex; flex-wrap: wrap; gap: .25rem 1.25rem; margin: 0; padding: 0; list-style: none }
.legend li { margin: 0 }
.legend li::before { content: ""; display: inline-block; width: .75rem; height: .75rem; margin-inline-end: .4rem; border-radius: 50%; background: var(--tone); print-color-adjust: exact }
