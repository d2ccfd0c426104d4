.khipu { --cord: #b08d57; display: flex; flex-wrap: wrap; row-gap: 1.25rem; margin: 0; padding: 0; list-style: none }

.khipu li {
  display: grid;
  gap: 1.1rem;
  margin: 0;
  padding: 1.1rem .35rem 1rem;
  border-top: 6px solid var(--cord);
  background: linear-gradient(var(--cord), var(--cord)) center / 3px 100% no-repeat;
}

.knot {
  display: grid;
  place-content: center;
  width: 3.9rem;
  height: 3.9rem;
  border: 2px solid var(--knot);
  border-radius: 50%;
  background: var(--knot);
  color: var(--card);
  font-size: .8rem;
  line-height: 1.2;
  text-align: center;
}

.ours { --knot: var(--credit) }
.theirs { --knot: var(--debt) }
.owed { border-style: dashed; background: var(--card); color: var(--knot) }
