/* A game in play */
.board { gap: 1.25rem }
.board :is(h2, h3, p, ul, ol, dl) { margin: 0 }
.board-columns, .board-columns > * { display: grid; grid-template-columns: minmax(0, 1fr); gap: 1rem; align-content: start }
@media (min-width: 64rem) {
  .board-columns { grid-template-columns: minmax(0, 1fr) 22rem }
}
@media (max-width: 63.99rem) {
  .board-columns > * { display: contents }
}

.round-track { display: flex; align-items: center; gap: 4px }
.round-track strong { margin-inline-end: .5rem }
.pip { width: 1.3rem; height: .5rem; border-radius: 1rem; background: var(--border) }
.pip.reached { background: var(--primary) }

.turn-bar {
  display: flex;
  flex-wrap: wrap;
  align-items: center;
  justify-content: space-between;
  gap: .5rem 1rem;
  min-height: 6.5rem;
  padding: .6rem 1.2rem;
  border: 1px solid transparent;
  border-radius: 1rem;
  background: var(--paper);
}
.turn-bar > [role=status] { display: grid; gap: .2rem }
.turn-bar.my-turn {
  position: sticky;
  top: 4.2rem;
  z-index: 5;
  border-color: var(--tag);
  background: var(--spotlight);
  box-shadow: 0 4px 14px #0002;
}

.stalls {
  display: grid;
  grid-template-columns: repeat(auto-fit, minmax(min(15rem, 100%), 1fr));
  gap: .75rem;
  padding: 0;
  list-style: none;
}
.stall {
  display: grid;
  grid-template: auto 1fr / 1fr 1fr;
  gap: .5rem;
  padding: .7rem;
  border: 1px solid var(--border);
  border-radius: 1rem;
  background: var(--card);
}
.stall.moving { border-color: var(--primary); box-shadow: 0 0 0 1px var(--primary) }
.stall > header { display: flex; grid-column: span 2; align-items: center; gap: .5rem }
.stall h2 { flex: 1; font-size: 1.15rem; line-height: 1.1 }
.score { color: var(--muted-foreground); white-space: nowrap }
.score strong { color: var(--foreground); font-size: 1.15rem }

.barrow { grid-template: none / repeat(auto-fill, minmax(5.5rem, 1fr)); border-style: dashed; border-width: 2px }
.barrow > header, .swaps-left { grid-column: 1 / -1; flex-wrap: wrap }
.barrow h2 { flex: auto }
.barrow .tile { min-height: 0; padding-block: .6rem }
.swaps-left { display: flex; align-items: center; gap: .3rem }
.on-barrow { display: block; color: var(--muted-foreground); white-space: nowrap }

.tile {
  position: relative;
  display: flex;
  flex-direction: column;
  align-items: center;
  justify-content: center;
  gap: .1rem;
  min-width: 0;
  min-height: 7.5rem;
  padding: 1.2rem .4rem 1.4rem;
  border-radius: var(--radius);
  background: var(--paper);
  text-align: center;
  white-space: normal;
}
.tile:disabled { opacity: 1; color: inherit; cursor: default }
.tile:enabled:hover { box-shadow: 0 0 0 2px var(--tag) }
.tile:enabled[aria-pressed=true] { box-shadow: 0 0 0 3px var(--primary) }
.lure { position: absolute; bottom: .2rem }
.tile .picture { font-size: 2.4rem; line-height: 1.2 }
.tile-name { font-weight: 600; line-height: 1.2; hyphens: auto }
.value-tag {
  position: absolute;
  top: .35rem;
  right: -.2rem;
  min-width: 2.4rem;
  padding: .1rem .4rem .1rem .9rem;
  clip-path: polygon(.6rem 0, 100% 0, 100% 100%, .6rem 100%, 0 50%);
  background: radial-gradient(circle at .55rem 50%, var(--paper) 2px, var(--tag) 2.5px);
  color: var(--tag-ink);
  font-weight: 700;
  rotate: 8deg;
}
.mine .value-tag { --tag: var(--mystery); --tag-ink: white }
@media (prefers-reduced-motion: no-preference) {
  .tile { animation: arrive .35s ease-out }
}
@keyframes arrive { from { scale: .85 } }

.value-list :is(th, td) { padding: .25rem .4rem }
.value-list .named { display: block; width: max-content; max-width: min(11rem, 30vw); white-space: normal }
/* A heading wraps and is never cut short, since names may differ anywhere. */
.value-list th { vertical-align: bottom }
.value-list th button { height: auto }
.value-list th span { inline-size: max-content; max-inline-size: min(11rem, 30vw); line-height: 1.3; text-align: start; white-space: normal }
/* A list is crowded when it has many players. Each rival's heading then runs sideways, so that their
   column is only as wide as a value. The rivals start at the third column. The first two have the
   objects' names and your hunches, which are wide anyway, so their headings stay level. */
.value-list.crowded th:nth-child(n + 3) button {
  min-width: 2.5rem;
  max-width: none;
  margin: 0;
  padding: 0;
  writing-mode: sideways-lr;
}
.value-list.crowded th:nth-child(n + 3) span { max-inline-size: 12rem }
.value {
  display: inline-block;
  width: 2.5rem;
  border-radius: 1rem;
  background: color-mix(in oklab, var(--dearest) var(--heat), transparent);
  font-variant-numeric: tabular-nums;
  line-height: 1.7rem;
  text-align: center;
}
.hunch { width: 6.4rem; height: 1.8rem; min-height: 0; padding-block: 0; border-color: var(--border); border-radius: 1rem; font-size: .85rem }
.value-list .hunch-mark { display: inline; margin-inline-start: .4rem }
.held:not(:focus-visible) { outline: 2px solid var(--foreground); outline-offset: -1px; font-weight: 700 }

.sitting-out { padding-block: .25rem }
.sitting-out[open] { padding-bottom: 1rem }
.sitting-out h2 { font-size: 1.15rem }

/* On a phone, open offers come before the stalls. */
.open-offers.has-offers { order: -1 }
.offer { display: grid; gap: .35rem; justify-items: start; padding: .75rem; border: 1px solid var(--border); border-radius: var(--radius) }
.offer h3 { color: var(--muted-foreground); font-size: 1em; font-weight: 400 }
.offer.to-me { gap: .6rem; justify-items: center; border: 2px solid var(--primary) }
.offer.to-me h3 { color: inherit; font-weight: 700 }
.barter { display: grid; grid-template-columns: 1fr 1fr; gap: .5rem; width: 100%; text-align: center }
.barter > div { display: block; padding: .4rem; border-radius: var(--radius); background: var(--paper) }
.barter .named .picture { display: block; margin: 0; font-size: 1.9rem }
.gains { display: flex; flex-wrap: wrap; gap: .3rem }
.badge.unknown { background: var(--mystery); color: white }

.verdict { display: flex; align-items: center; justify-content: space-between; gap: .5rem }
.verdict .badge { flex: none; text-transform: capitalize }

.ledger { max-height: 34rem; overflow-y: auto }
.ledger h3 { padding: .15rem .6rem; border-radius: .4rem; background: var(--paper); font-size: .85rem }
.entry { display: grid; grid-template-columns: 1fr auto; gap: .15rem .5rem; padding: .55rem .3rem }
.entry + .entry { border-top: 1px solid var(--border) }
.entry > :is(.swap-line, .gains) { grid-column: span 2 }
.deed { color: var(--muted-foreground) }
