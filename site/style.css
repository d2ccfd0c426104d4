@import "stet/look";

/* The crimson of ripe quinoa. */
@palette { color: #a8234f; gray: warm }

:root {
  --font-heading: "Iowan Old Style", "Palatino Linotype", Georgia, "Liberation Serif", serif;
  --font-size: 16px;
  --credit: #1f6b5c;
  --debt: #a84a12;

  /* The stripes of an aguayo, the cloth that the harvest is carried in. */
  --aguayo: repeating-linear-gradient(
    90deg,
    #a8234f 0 36px, #e57d2c 36px 44px, #f0b84a 44px 50px, #2c7a6b 50px 68px,
    #f6ead2 68px 72px, #5a2a66 72px 92px, #f0b84a 92px 96px, #cf4a30 96px 108px
  );
}

@media (prefers-color-scheme: light) { :root { --background: #fcf8f1 } }
@media (prefers-color-scheme: dark) { :root { --credit: #6cc7b3; --debt: #f0a265 } }

body::before { content: ""; position: fixed; inset: 0 0 auto; z-index: 100; height: 5px; background: var(--aguayo) }
h1 { font-size: clamp(1.75rem, 4vw, 2.25rem) }
h2 { font-family: var(--font-heading); font-size: 1.4rem }
.flow section:not(.card) { border-top: 0; padding-top: 0 }
.shell > header { padding-top: 5px; min-height: 3.75rem }
.list > li > form { flex: 0 1 auto }
.brand { font-family: var(--font-heading); font-size: 1.15rem }
.shell > header a:has(.avatar) { text-decoration: none }
.columns { align-items: start }
.halves { --column-width: 24rem; margin-top: 2rem }
.halves > .stack { gap: 1.75rem }

.fields { display: grid; grid-template-columns: repeat(auto-fit, minmax(min(12rem, 100%), 1fr)); gap: 1rem }
.cards { display: grid; grid-template-columns: repeat(auto-fill, minmax(min(20rem, 100%), 1fr)); gap: .75rem }
.cards.roomy { grid-template-columns: repeat(auto-fill, minmax(min(28rem, 100%), 1fr)); align-items: start }
.stack:empty { display: none }

/* A name may be 60 letters with no space. */
h1, h2, h3, p, .list > li > div, .debt, .member { overflow-wrap: anywhere }
#newcomers li > div { min-width: 12rem }

.lone-form { max-width: 38rem }
.credit { color: var(--credit) }
.debt { color: var(--debt) }
.large { font-size: 1.35rem }

.stats { grid-template-columns: repeat(3, auto) }
.stats dd { font-size: clamp(1.4rem, 5vw, 2.25rem) }
.list > li { align-items: center }
.list small { white-space: normal }
.skipped p { margin-block: .25rem }
#crew { flex-basis: 22rem }
blockquote { margin-inline: 0; padding-inline-start: .75rem; border-inline-start: 3px solid #e0a030 }
blockquote { color: inherit; white-space: pre-line; overflow-wrap: anywhere }

/* A short form whose fields and buttons share a line. */
.inline { display: flex; flex-flow: row wrap; align-items: end; gap: .5rem }
.inline > * { align-self: end }
.inline input[type=number] { width: 5rem }
.inline .grow { flex: 1 1 12rem }
.inline .grow input { width: 100% }
.inline .form-error { flex-basis: 100% }

.member .badge { margin-inline-start: .4rem }
.member { display: inline-flex; align-items: center; margin-inline-end: .5rem }

.sign-in { width: 100%; max-width: 24rem; margin-inline: auto }
.signed-out { visibility: hidden }
.sign-in-again { width: 26rem; border: 0; background: none; box-shadow: none }
.sign-in-again[open] { display: grid; gap: 1rem }
.sign-in-again > .row { order: -1 }
.sign-in-again::backdrop { background: var(--background) }
fieldset[name=code] { display: contents }
