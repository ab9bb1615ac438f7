@import "stet/look";

@palette { color: #2c6fae; gray: warm }

:root {
  --ink: #232b4a;
  --faded-ink: #62573f;
  --parchment: #fbf3df;
  --rule: #e2d4b0;
  --gold: #f7c33b;
  --font-heading: "Iowan Old Style", "Palatino Linotype", Palatino, Georgia, "Liberation Serif", serif;
  --helm-height: 10rem;
  --desk-width: 22rem;
  --gutter: 1.1rem;
}

h2, h3 { font-family: var(--font-heading); }

button:not([class]) { border: 1px solid var(--rule); background: #fffdf4; color: var(--ink); }
button:not([class], :disabled):hover { border-color: var(--gold); }

body { margin: 0; background: var(--parchment); }

.game {
  position: relative;
  display: grid;
  grid-template: "window masthead" auto "window brief" auto "window roster" auto "window desk" 1fr / minmax(0, 1fr) var(--desk-width);
  min-height: 100dvh;
  background: var(--parchment);
  color: var(--ink);
  outline: none;
}

.window { grid-area: window; position: sticky; top: 0; height: 100dvh; }

.masthead {
  grid-area: masthead;
  display: flex;
  align-items: center;
  margin-inline: var(--gutter);
  padding-block: 0.45rem;
  border-bottom: 3px double var(--rule);
}

.masthead h1 { flex: 1; margin: 0; font-size: 1.3rem; white-space: nowrap; }
.masthead > button { padding-inline: 0.4rem; }
.masthead > .icon { flex: 0 1 auto; min-width: 1.6rem; padding-inline: 0; }

.brief { grid-area: brief; min-height: 6.3rem; padding: 0.6rem var(--gutter) 0.3rem; }
.brief header { display: flex; align-items: baseline; justify-content: space-between; }
.brief small { color: var(--faded-ink); white-space: nowrap; }
.brief h2 { margin: 0 0 0.15rem; font-size: 1.2rem; }

/* A handmade land's name can be very wide, or very tall, and mustn't move the controls. */
.brief h2 { max-height: 2lh; overflow: hidden; overflow-wrap: anywhere; white-space: pre-wrap; }
.brief p { margin: 0; color: var(--faded-ink); font-size: 0.88rem; line-height: 1.4; }

.desk { grid-area: desk; display: flex; flex-direction: column; gap: 0.65rem; padding: 0.3rem var(--gutter) 0.6rem; }

/* A small screen has to show the land and every control at once, whichever way it's held. */
@media (max-width: 760px), (orientation: portrait), (max-height: 36rem) {
  :root { --helm-height: 5rem; }
  .masthead { padding-block: 0.1rem; }
  .brief { min-height: 4.6rem; padding-block: 0.25rem; }
  .brief h2 { margin: 0; font-size: 1.1rem; }
  .brief p { font-size: 0.82rem; line-height: 1.25; }
  .desk { gap: 0.4rem; }
}

/* On a narrow one held sideways, the desk gives way to the land. */
@media (667px <= width <= 760px) and (orientation: landscape) {
  :root { --desk-width: 19rem; --gutter: 0.65rem; }
  .masthead h1 { font-size: 1.1rem; }
}

/* Upright, it's all one column, and the rest of it takes at most 20.65rem of the screen. */
@media (width < 667px), (orientation: portrait) {
  .game { grid-template: "masthead" auto "brief" auto "window" auto "roster" auto "desk" 1fr / minmax(0, 1fr); }
  .window { position: relative; height: clamp(min(21rem, 100svh - 20.65rem), 100svh - 22.5rem, 115vw); }

  /* The verdict needs the roster's room as well as the winds', or it would move Undo. */
  :root { --helm-height: 3.1rem; }
  .game:has(.verdict) .roster { display: none; }
}

/* If that would leave too little for the land, the advice goes last, and the rest takes 16.15rem. */
@media ((width < 667px) or (orientation: portrait)) and (height < 39.25rem) {
  .game { grid-template: "masthead" auto "brief" 2.2rem "window" auto "roster" auto "desk" auto "advice" 1fr / minmax(0, 1fr); }
  .window { height: clamp(18.4rem, 100svh - 16.15rem, 115vw); }
  .brief { display: contents; }
  .brief header { grid-area: brief; align-self: center; padding-inline: var(--gutter); }
  .brief h2 { font-size: 0.95rem; line-height: 1.1rem; }
  .brief p { grid-area: advice; padding: 0 var(--gutter) 0.6rem; }
  .desk { gap: 0.3rem; padding-top: 0.25rem; }
}

dialog { background: var(--parchment); color: var(--ink); }
dialog header { display: flex; gap: 1rem; align-items: center; }
dialog header h2 { flex: 1; margin: 0; font-size: 1.5rem; }

/* A toast goes in the sky, where it covers no control. */
.toasts { --toasts-inset: 0.7rem calc(var(--desk-width) + 0.7rem) auto auto; }

@media (width < 667px), (orientation: portrait) {
  .toasts { --toasts-inset: 7.8rem 1rem auto auto; }
}

@media ((width < 667px) or (orientation: portrait)) and (height < 39.25rem) {
  .toasts { --toasts-inset: 6.2rem 1rem auto auto; }
  .toast { font-size: 0.86rem; }
}
