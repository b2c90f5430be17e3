@import "stet/look";
@import "./board.css";
@import "./results.css";

/* The colors are a flea market's: a red awning, brown paper and yellow tags. */
@palette { color: #b8432a; gray: warm }

:root {
  --font-heading: "Iowan Old Style", "Palatino Linotype", Georgia, "Liberation Serif", serif;
  --font-size: 15px;
  --radius: 10px;
  --background: light-dark(#fbf6ec, #191512);
  --paper: light-dark(#f5ecdb, #2c251f);
  --spotlight: light-dark(#fdf0c6, #3a2f14);
  --dearest: light-dark(#f3b52c, #8a6100);
  --mystery: #5b4a9e;
  --tag: #f6cf63;
  --tag-ink: #3d2b00;
}

.awning::after {
  content: "";
  position: absolute;
  inset: 100% 0 auto;
  height: 12px;
  background:
    radial-gradient(16px 12px at 16px 0, #b8432a 96%, transparent) 0 0 / 64px 12px,
    radial-gradient(16px 12px at 48px 0, #ecd9b4 96%, transparent) 0 0 / 64px 12px;
}
.brand { font-family: var(--font-heading); font-size: 1.2rem }
main { overflow-wrap: anywhere }

/* These don't wrap by themselves, and may have a player's name in them. */
.badge, .fanfare button { height: auto; max-width: 100%; white-space: normal }
.own-name { max-width: 16rem; overflow: hidden; text-overflow: ellipsis }

h1 { font-size: 2rem }
h2 { font-family: var(--font-heading); font-size: 1.35rem }
form.card { max-width: none }
.list > li { align-items: center; gap: .75rem }
.flow > section:not(.card) { border-top: 1px solid var(--border) }
.collection { min-height: 11rem }

.picture::before { content: attr(data-picture) }
.named { font-weight: 600 }
.named .picture { margin-inline-end: .3em }

/* A screen reader has the whole name, so it skips the shape, in browsers that know how. */
[data-shape]::before {
  content: attr(data-shape);
  content: attr(data-shape) / "";
  color: var(--primary);
  font: 1.1rem / 1 var(--font-sans);
  writing-mode: horizontal-tb;
}
h2[data-shape]::before { margin-inline-end: .3rem }

.how-to-play {
  display: grid;
  grid-template-columns: repeat(auto-fit, minmax(min(24rem, 100%), 1fr));
  gap: 1rem 2rem;
  padding: 0;
  list-style: none;
  color: var(--muted-foreground);
}
.how-to-play li { position: relative; padding-inline-start: 2.6rem }
.how-to-play li::before {
  content: counter(list-item);
  position: absolute;
  inset-inline-start: 0;
  width: 1.8rem;
  border-radius: 50%;
  background: var(--tag);
  color: var(--tag-ink);
  font: 700 1rem / 1.8rem var(--font-heading);
  text-align: center;
}
.how-to-play strong { display: block; color: var(--foreground) }

/* The list of games */
.code-form { max-width: 22rem }
.game-cards { display: grid; grid-template-columns: repeat(auto-fill, minmax(min(16rem, 100%), 1fr)); gap: 1rem }
.game-card { display: flex; flex-direction: column; gap: .25rem; color: inherit; text-decoration: none }
.game-card > * { margin: 0 }
.game-card > .row { margin-top: auto; padding-top: .5rem }
.game-card .picture { margin-inline-end: .3rem; font-size: 2.2rem }
.game-card.my-move { border-color: var(--tag); background: var(--spotlight) }
.game-card:hover { border-color: var(--primary) }

/* Before the deal */
.invitation { align-items: center; justify-items: center; justify-content: center; text-align: center }
.invitation > * { align-self: center; justify-self: center }
.invite-code {
  padding: .5rem 1.25rem;
  border: 2px dashed var(--primary);
  border-radius: var(--radius);
  background: var(--paper);
  font: 700 1.7rem ui-monospace, monospace;
  letter-spacing: .15em;
  user-select: all;
}
.heap { display: flex; flex-wrap: wrap; gap: .5rem; padding: 0; list-style: none }
.heap li { padding: .4rem .9rem; border-radius: 2rem; background: var(--paper) }

/* Signing in */
.welcome {
  display: grid;
  gap: 2rem 4rem;
  align-content: center;
  max-width: 68rem;
  min-height: 100dvh;
  margin-inline: auto;
  padding: 2rem 1.25rem;
}
.welcome h1 { font-size: clamp(2rem, 5vw, 3rem) }
.welcome .parade { font-size: clamp(1.6rem, 4vw, 2.4rem) }
@media (min-width: 56rem) {
  .welcome { grid-template-columns: 1fr 24rem }
  .welcome-form { grid-row: span 2; align-self: center }
}
.sign-in { width: 100%; max-width: 24rem; margin-inline: auto }
.signed-out { visibility: hidden }
.sign-in-again { width: 26rem; border: 0; background: none; box-shadow: none }
.sign-in-again[open] { display: grid; gap: 1rem }
.sign-in-again > .row { order: -1 }
.sign-in-again::backdrop { background: var(--background) }
fieldset[name=code] { display: contents }
