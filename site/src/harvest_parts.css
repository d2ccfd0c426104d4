.harvest { display: flex; align-items: start; gap: 1rem; padding: 1rem; color: inherit; text-decoration: none }
.harvest:hover { border-color: var(--primary) }
.harvest > div { display: grid; justify-items: start; gap: .3rem; min-width: 0; overflow-wrap: anywhere }
.harvest h3, .harvest p { margin: 0 }

.leaf {
  display: grid;
  flex: none;
  width: 3.5rem;
  overflow: hidden;
  border: 1px solid var(--border);
  border-radius: var(--radius);
  background: var(--card);
  text-align: center;
}

.leaf > :first-child { background: var(--primary); color: var(--primary-foreground); font-weight: 600 }
.leaf b { font: 700 1.6rem/1.2 var(--font-heading) }

.meter { display: flex; flex-wrap: wrap; align-items: center; gap: .2em }
.meter i { width: .8em; height: .8em; border: 1.5px solid #b9821c; border-radius: 50% }
.meter .filled { background: #e0a030 }
.meter small { margin-inline-start: .3em; white-space: nowrap }
