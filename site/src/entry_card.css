.entry { --gap: .6rem; overflow-wrap: anywhere }
.entry > a { margin-top: -.4rem; font-size: .9rem }
ul { display: grid; gap: .35rem; margin: 0; padding: 0; list-style: none }
li { padding-inline-start: .6rem; border-inline-start: 3px solid var(--border) }
q { display: block; color: var(--muted-foreground); font-style: italic }
h3 { flex: 1 1 auto }
.badge { max-width: 100%; white-space: normal }
