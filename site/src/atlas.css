.atlas { width: min(58rem, 100vw - 1.5rem); max-width: none; }
.total { margin: 0; color: var(--faded-ink); }
.places { display: grid; grid-template-columns: repeat(auto-fill, minmax(8.2rem, 1fr)); gap: 0.6rem; }

.place {
  position: relative;
  display: flex;
  flex-direction: column;
  gap: 0.3rem;
  align-items: start;
  padding: 0.45rem;
  border: 2px solid var(--rule);
  border-radius: 10px;
  background: var(--ivory);
  text-align: start;
}

.place strong { flex: 1; font: bold 0.9rem/1.2 var(--font-heading); }
.thumbnail { width: 100%; height: 4.6rem; border-radius: 5px; }

.beyond { display: flex; flex-wrap: wrap; gap: 0.6rem; }
.beyond button { flex: 1 0 14rem; min-height: 3rem; border: 2px solid var(--rule); background: var(--ivory); }

.days-left {
  padding: 0 0.35rem;
  border-radius: 1rem;
  background: var(--ink);
  color: var(--parchment);
  font-size: 0.72rem;
  white-space: nowrap;
}

.place .days-left { position: absolute; top: 0.7rem; right: 0.7rem; }

h3 { margin-bottom: 0.5rem; font-size: 1.1rem; }
.far-lands { display: grid; gap: 0.4rem; padding: 0; list-style: none; }
.far-lands li { display: flex; gap: 0.4rem; align-items: center; margin: 0; }

.handmade { padding: 0; list-style: none; }
.handmade li { display: flex; flex-direction: column; gap: 0.2rem; margin: 0; }

/* Only those in sight are laid out. The margin leaves room for a focus ring. */
.handmade li { content-visibility: auto; contain-intrinsic-size: auto 11.5rem; overflow-clip-margin: 4px; }

.handmade .place { flex: 1; }
.handmade strong { max-width: 100%; overflow: hidden; overflow-wrap: anywhere; white-space: pre-wrap; }

.far-land {
  display: flex;
  flex: 1;
  flex-wrap: wrap;
  gap: 0 0.6rem;
  align-items: center;
  justify-content: start;
  min-height: 2.75rem;
  padding: 0.2rem 0.6rem;
  border: 2px solid var(--rule);
  border-radius: 10px;
  background: var(--ivory);
}

.far-land strong { font: bold 0.9rem/1.2 var(--font-heading); }
.far-land .days-left { margin-left: auto; }

:is(.place, .far-land):hover { border-color: var(--gold); }
:is(.place, .far-land)[aria-current="true"] { border-color: var(--primary); }
