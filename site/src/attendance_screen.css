.registers { --gap: .5rem; margin-top: 1.5rem }
.registers ul { padding-block: .25rem }
.registers li { position: relative; flex-wrap: wrap; align-items: center; row-gap: .15rem }
.registers li > div { flex: 1 1 20rem }
.registers small { white-space: normal }

/* The whole row is the link's target, for a thumb. */
.registers a { font-weight: 600; text-decoration: none }
.registers a::after { content: ""; position: absolute; inset: 0 }
