@import "stet/look";

/* The colors are a flea market's: a red awning, brown paper and yellow price tags. */
@palette { color: #b8432a; gray: warm }

:root {
  --font-heading: "Iowan Old Style", "Palatino Linotype", Georgia, "Liberation Serif", serif;
  --font-size: 15px;
  --radius: 10px;
  --background: light-dark(#fbf6ec, #191512);
  --paper: light-dark(#f5ecdb, #2c251f);
}

.awning::after {
  content: "";
  position: absolute;
  inset: 100% 0 auto;
  height: 12px;
  background:
    radial-gradient(16px 12px at 16px 0, #b8432a 96%, transparent) 0 0 / 64px 12px,
    radial-gradient(16px 12px at 48px 0, #ecd9b4 96%, transparent) 0 0 / 64px 12px;
}
.brand { font-family: var(--font-heading); font-size: 1.2rem }
main { overflow-wrap: anywhere }
h1 { font-size: 2rem }
h2 { font-size: 1.3rem }
.collection { min-height: 11rem }

/* Before the deal */
.invitation { align-items: center; justify-items: center; justify-content: center; text-align: center }
.invite-code {
  padding: .5rem 1.25rem;
  border: 2px dashed var(--primary);
  border-radius: var(--radius);
  background: var(--paper);
  font: 700 1.7rem ui-monospace, monospace;
  letter-spacing: .15em;
  user-select: all;
}
.heap { display: flex; flex-wrap: wrap; gap: .5rem; padding: 0; list-style: none }
.heap li { padding: .4rem .9rem; border-radius: 2rem; background: var(--paper) }

/* Signing in */
.sign-in { width: 100%; max-width: 24rem; margin-inline: auto }
.signed-out { visibility: hidden }
.sign-in-again { width: 26rem; border: 0; background: none; box-shadow: none }
.sign-in-again[open] { display: grid; gap: 1rem }
.sign-in-again > .row { order: -1 }
.sign-in-again::backdrop { background: var(--background) }
fieldset[name=code] { display: contents }
