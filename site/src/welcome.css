main {
  display: grid;
  grid-template-rows: 1fr auto;
  min-height: 100dvh;
  background: linear-gradient(#fdf6ea, #f8dfc0);
}

.greeting {
  display: grid;
  grid-template-columns: repeat(auto-fit, minmax(min(20rem, 100%), 1fr));
  gap: 2rem;
  align-items: center;
  width: min(62rem, 100%);
  margin-inline: auto;
  padding: 2rem 1.25rem 0;
}

h1 { font-size: clamp(2.25rem, 6vw, 3.75rem); line-height: 1.05 }
p { max-width: 28rem; font-size: 1.1rem }
.saying { margin-block: .75rem; color: var(--primary-text); font: italic 1.5rem var(--font-heading) }
svg { display: block; width: 100%; height: max(11rem, 20vw) }
.peaks { fill: #b9a3b8 }
.pampa { fill: #e3c488 }

@media (prefers-color-scheme: dark) {
  main { background: linear-gradient(#1b1520, #3a2230) }
  .peaks { fill: #4d3d5c }
  .pampa { fill: #54432a }
}
