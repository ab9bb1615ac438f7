@import "stet/look";
@import "./layouts.css";

@palette { color: #2c6fae; gray: warm }

:root {
  --ink: #232b4a;
  --faded-ink: #62573f;
  --parchment: #fbf3df;
  --ivory: #fffdf4;
  --rule: #e2d4b0;
  --gold: #f7c33b;
  --font-heading: "Iowan Old Style", "Palatino Linotype", Palatino, Georgia, "Liberation Serif", serif;
}

h2, h3 { font-family: var(--font-heading); }

button:not([class]) { border: 1px solid var(--rule); background: var(--ivory); color: var(--ink); }
button:not([class], :disabled):hover { border-color: var(--gold); }

body { margin: 0; background: var(--parchment); }

.game {
  position: relative;
  min-height: 100dvh;
  background: var(--parchment);
  color: var(--ink);
  outline: none;
}

.masthead {
  grid-area: masthead;
  display: flex;
  align-items: center;
  margin-inline: var(--gutter);
  padding-block: 0.45rem;
  border-bottom: 3px double var(--rule);
}

.masthead h1 { flex: 1; margin: 0; font-size: 1.3rem; white-space: nowrap; }
.masthead > button { padding-inline: 0.4rem; }
.masthead > .icon { flex: 0 1 auto; min-width: 1.6rem; padding-inline: 0; }

.brief { grid-area: brief; min-height: 6.3rem; padding: 0.6rem var(--gutter) 0.3rem; }
.brief header { display: flex; align-items: baseline; justify-content: space-between; }
.brief small { color: var(--faded-ink); white-space: nowrap; }
.brief h2 { margin: 0 0 0.15rem; font-size: 1.2rem; }

/* A handmade land's name can be very wide, or very tall, and mustn't move the controls. */
.brief h2 { max-height: 2lh; overflow: hidden; overflow-wrap: anywhere; white-space: pre-wrap; }
.brief p { margin: 0; color: var(--faded-ink); font-size: 0.88rem; line-height: 1.4; }

.desk { grid-area: desk; display: flex; flex-direction: column; gap: 0.65rem; padding: 0.3rem var(--gutter) 0.6rem; }

dialog { background: var(--parchment); color: var(--ink); }
dialog header { display: flex; gap: 1rem; align-items: center; }
dialog header h2 { flex: 1; margin: 0; font-size: 1.5rem; }
