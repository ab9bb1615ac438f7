/* Every rule that depends on the screen's size. Each layout adds to those above it that also apply.

   The game         Where it applies                                       For example
   Roomy            everywhere, unless one below says otherwise            1280x800
   Roster on desk   up to 900px wide, upright, or up to 36rem high         850x700
   Compact          up to 760px wide, upright, or up to 36rem high         844x390
   Narrow desk      sideways, from 667px to 760px wide                     667x375
   Column           under 667px wide, or upright                           375x667
   Short column     a column that's under 39.25rem high                    360x553

   The workshop
   Floating         from 761px wide and 36.1rem high                       1280x800
   Full screen      up to 760px wide, or up to 36rem high                  667x375
   Stacked          up to 640px wide                                       375x667
   Sideways         from 761px wide, and up to 36rem high                  844x390

   Heights are in rems, since it's text that fills them. At the usual size of text, 36rem is 576px
   and 39.25rem is 628px.

   The other sheets come after this one, so a selector here begins with .game to outrank theirs. */

/* Roomy: the picture is beside the desk, and the roster lies over its sky. */
:root { --helm-height: 10rem; --desk-width: 22rem; --gutter: 1.1rem; }
.game { display: grid; grid-template: "window masthead" auto "window brief" auto "window roster" auto "window desk" 1fr / minmax(0, 1fr) var(--desk-width); }
.game .window { grid-area: window; position: sticky; top: 0; height: 100dvh; }

/* A toast goes in the sky, where it covers no control. */
.game .toasts { --toasts-inset: 0.7rem calc(var(--desk-width) + 0.7rem) auto auto; }

/* Roster on desk: a small sky has no room for it as well as a toast, so it goes above the account. */
@media (width <= 900px), (orientation: portrait), (height <= 36rem) {
  .game .roster { grid-area: roster; flex-flow: row wrap; gap: 3px; justify-content: center; justify-self: center; padding: 0.4rem 0 0; }
  .game .roster h3 { display: none; }
  .game .roster button { gap: 0.1rem; padding-inline: 0.2rem; border-left-width: 4px; font-size: 0.7rem; }

  /* The icon is enough here, but a screen reader still needs the word. */
  .game .roster small { gap: 0; }
  .game .roster small span { font-size: 0; }
}

/* Compact: a small screen has to show the land and every control at once, whichever way it's held. */
@media (width <= 760px), (orientation: portrait), (height <= 36rem) {
  :root { --helm-height: 5rem; }
  .game .masthead { padding-block: 0.1rem; }
  .game .brief { min-height: 4.6rem; padding-block: 0.25rem; }
  .game .brief h2 { margin: 0; font-size: 1.1rem; }
  .game .brief p { font-size: 0.82rem; line-height: 1.25; }
  .game .desk { gap: 0.4rem; }

  .game .account { padding-block: 0.2rem; }
  .game .account dl { display: flex; justify-content: space-between; }
  .game .account dl div { display: flex; gap: 0.35rem; align-items: baseline; }
  .game .account dd { min-width: 1em; font-size: 1.5rem; text-align: start; }
  .game .calendar { line-height: 1.2; }

  .game .compass { grid-template: "west north south east" / 1fr 1fr 1fr 1fr; }
  .game .compass p { display: none; }
  .game .wind { flex-direction: column; gap: 0; }

  .game .verdict { display: grid; gap: 0; align-content: center; justify-content: stretch; min-height: 5rem; padding: 0.1rem 0.6rem; }
  .game .paid { grid-template-columns: 1fr 7.5rem; column-gap: 0.6rem; }
  .game .verdict h3 { font-size: 1.1rem; line-height: 1.2; }
  .game .verdict p { font-size: 0.78rem; line-height: 1.2; }
  .game .verdict button { grid-area: 1 / 2 / 3; align-self: center; height: auto; min-height: 2.75rem; padding-inline: 0.5rem; white-space: normal; }

  /* The herald's usual place may be off the screen, so a notice takes the place of the shire's
     advice, and slides down its rail as the page scrolls. */
  .game:has(.urgent) .brief { opacity: 0; }
  .game .urgent .rail { position: absolute; grid-area: brief / brief / desk; inset: 0; z-index: 2; pointer-events: none; }

  .game .urgent p {
    position: sticky;
    top: 0;
    padding: 0.5rem var(--gutter);
    background: #ffe9a8;
    text-align: center;
    pointer-events: auto;
  }
}

/* Narrow desk: on a narrow screen held sideways, the desk gives way to the land. */
@media (667px <= width <= 760px) and (orientation: landscape) {
  :root { --desk-width: 19rem; --gutter: 0.65rem; }
  .game .masthead h1 { font-size: 1.1rem; }
  .game .account { padding-inline: 0.5rem; }
  .game .account dd { font-size: 1.2rem; }
  .game .paid { grid-template-columns: 1fr 5.2rem; }
  .game .verdict button { padding-inline: 0.2rem; font-size: 0.85rem; }
  .game .verdict button svg { display: none; }
}

/* Column: the picture has what's left of the screen once everything down to Undo has its room. */
@media (width < 667px), (orientation: portrait) {
  :root {
    --helm-height: 3.1rem;

    /* These set no size. Each is what a part measures at its tallest, on a touch screen, so it has
       to be changed when that part is. The brief is tallest under a name of two lines. */
    --masthead-room: 2.65rem;
    --brief-room: 5.3rem;
    --roster-room: 1.9rem;
    --account-room: 2.95rem;
    --corrections-room: 2.75rem;
    --desk-gaps: calc(0.3rem + 2 * 0.4rem);
    --spare-room: 0.9rem;

    --room-taken: calc(
      var(--masthead-room) + var(--brief-room) + var(--roster-room) + var(--account-room)
        + var(--helm-height) + var(--corrections-room) + var(--desk-gaps) + var(--spare-room)
    );
    --room-left: calc(100svh - var(--room-taken));

    /* Once the picture has a good height, it lets the top of the herald show before it grows. */
    --good-picture: 21rem;
    --herald-room: 1.85rem;
  }

  .game { grid-template: "masthead" auto "brief" auto "window" auto "roster" auto "desk" 1fr / minmax(0, 1fr); }
  .game .window { position: relative; height: clamp(min(var(--good-picture), var(--room-left)), var(--room-left) - var(--herald-room), 115vw); }
  .game .toasts { --toasts-inset: 7.8rem 1rem auto auto; }

  /* The verdict needs the roster's room as well as the winds', or it would move Undo. */
  .game:has(.verdict) .roster { display: none; }
}

/* Short column: where a column would leave too little for the land, the advice goes last. */
@media ((width < 667px) or (orientation: portrait)) and (height < 39.25rem) {
  :root {
    --brief-room: 2.2rem;
    --account-room: 2.6rem;
    --desk-gaps: calc(0.25rem + 2 * 0.3rem);
    --spare-room: 0.1rem;

    /* The page scrolls on a screen that's shorter than the 553px that the README promises, and the
       picture keeps the height that it has there. */
    --shortest-screen: 34.55rem;
  }

  .game { grid-template: "masthead" auto "brief" var(--brief-room) "window" auto "roster" auto "desk" auto "advice" 1fr / minmax(0, 1fr); }
  .game .window { height: clamp(var(--shortest-screen) - var(--room-taken), var(--room-left), 115vw); }
  .game .brief { display: contents; }
  .game .brief header { grid-area: brief; align-self: center; padding-inline: var(--gutter); }
  .game .brief h2 { font-size: 0.95rem; line-height: 1.1rem; }
  .game .brief p { grid-area: advice; padding: 0 var(--gutter) 0.6rem; }
  .game .desk { gap: 0.3rem; padding-top: 0.25rem; }
  .game .account dd { font-size: 1.2rem; }
  .game .toasts { --toasts-inset: 6.2rem 1rem auto auto; }
  .game .toast { font-size: 0.86rem; }

  /* There's only the land's name for a notice to cover here, and it mustn't cover the islands. */
  .game .urgent p { align-content: center; min-height: var(--brief-room); padding-block: 0; line-height: 1.1rem; text-wrap: balance; }

  /* The brief is too short for Share's link, so that takes a strip of the sky too. */
  .game .shared { bottom: auto; padding-bottom: 0.1rem; }
  .game .shared > :is(input, button) { height: 2.1rem; min-height: 0; }
}

/* Floating workshop: it can grow, so a line is kept for the report, or that would move the buttons. */
@media (width >= 761px) and (height >= 36.1rem) {
  .game .report { min-height: calc(1lh + 0.2rem); }
}

/* Full-screen workshop: it has no margin or border. */
@media (width <= 760px), (height <= 36rem) {
  .game .workshop { width: 100vw; height: 100dvh; max-height: none; margin: 0; border: 0; border-radius: 0; }
  .game .workshop > * { padding: 0.2rem 0.5rem; }
  .game .bench { flex: 1; align-content: start; }
}

/* Stacked workshop: the islands, the name and the days go below the map. */
@media (width <= 640px) {
  .game .bench { grid-template-columns: minmax(0, 1fr); }
  .game .board { width: 100%; }
}

/* Sideways workshop: the tools go beside the map, and both stay put as the rest scrolls. */
@media (width >= 761px) and (height <= 36rem) {
  .game .board {
    position: sticky;
    top: 0;
    display: grid;
    grid-template: "tools easel" auto "tip easel" 1fr / 7rem minmax(0, 1fr);
    align-items: start;
    align-self: start;
    width: min(100%, 8rem + (100dvh - 8.5rem) * 9 / 7);
  }

  .game .board > .easel { grid-area: easel; }
  .game .tools { grid-auto-flow: row; grid-template-columns: 1fr 1fr; }

  /* The report goes beside the buttons, so that it takes no room from the map. */
  .game .starting-bill { flex: none; order: -1; margin-right: 0.6rem; }
  .game .report { flex: 1; }
  .game .report p { padding-bottom: 0; }
}
