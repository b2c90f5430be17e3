/* A finished game */
.fanfare {
  display: flex;
  flex-wrap: wrap;
  align-items: center;
  gap: .5rem 1.25rem;
  padding: 1.1rem 1.5rem;
  border: 1px solid var(--tag);
  border-radius: 1rem;
  background: var(--spotlight);
}
.fanfare hgroup { flex: 1 1 11rem }
.trophy { font-size: 3.2rem }

.standings { display: block; padding-block: .25rem; list-style: none }
.standings > li {
  display: grid;
  grid-template-columns: 2rem 1fr auto;
  align-items: center;
  gap: .4rem .75rem;
  padding-block: .9rem;
}
.standings > li + li { border-top: 1px solid var(--border) }
.place { border-radius: 50%; background: var(--paper); font: 700 1.1rem / 2rem var(--font-heading); text-align: center }
.winner .place { background: var(--tag); color: var(--tag-ink) }
.final-score { display: flex; align-items: baseline; gap: .6rem; white-space: nowrap }
.final-score strong { font-size: 1.7rem }

.journey { display: flex; flex-wrap: wrap; grid-column: 2 / -1; gap: .3rem; padding: 0; list-style: none }
.journey li { display: flex; align-items: center; gap: .3rem; color: var(--muted-foreground) }
.journey li + li::before { content: "→" }
.journey li > span { padding: .15rem .6rem; border: 1px solid var(--border); border-radius: 1rem }
.journey li:last-child > span { border-color: var(--tag); background: var(--spotlight); color: var(--foreground) }
