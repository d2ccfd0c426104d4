.calendar { display: grid; grid-template-columns: repeat(7, minmax(0, 1fr)); gap: 4px }
.calendar > small { padding-inline: .5rem; color: var(--muted-foreground) }

.day {
  display: grid;
  grid-template-columns: minmax(0, 1fr);
  align-content: start;
  gap: 3px;
  min-height: 4.5rem;
  padding: .35rem .4rem;
  border: 1px solid var(--border);
  border-radius: var(--radius);
  background: var(--card);
  font-size: .875rem;
}

.today { outline: 2px solid var(--primary); outline-offset: -1px }
.day a { display: flex; justify-content: space-between; gap: .25rem; padding: .1rem .4rem; border-radius: 4px }
.day a { background: var(--muted); color: inherit; text-decoration: none }
.day a > :first-child { overflow: hidden; text-overflow: ellipsis; white-space: nowrap }
.day .short { background: #f6d78b; color: #3d2a00 }
.day .ours { background: var(--primary); color: var(--primary-foreground) }

/* A phone only has room for each crew's count. The cards below have the names. */
@media (max-width: 40rem) {
  .day { min-height: 2.75rem; padding: .2rem; font-size: .75rem }
  .day a { justify-content: center; gap: 0; padding-inline: 0 }
  .day a > :first-child:not(:only-child) { width: 0 }
}
