.workshop {
  display: flex;
  flex-direction: column;
  gap: 0;
  width: min(60rem, 100vw - 1.5rem);
  max-width: none;
  max-height: calc(100dvh - 1.5rem);
  /* It hangs from the top, so that the map stays still as a survey comes and goes. */
  margin-top: 0.75rem;
  padding: 0;
  overflow: hidden;
}

.workshop > :global(*) { margin: 0; padding: 0.5rem 1rem; }
.workshop > header { gap: 0.4rem; }
[aria-disabled="true"] { opacity: 0.5; }

/* Only the bench scrolls, so that Undo, the bill and the survey stay in sight. */
.bench { display: grid; grid-template-columns: minmax(0, 1fr) 21rem; gap: 0.6rem 1.2rem; overflow-y: auto; }
.board, .particulars { display: flex; flex-direction: column; gap: 0.6rem; }
.board { gap: 0.3rem; justify-self: center; width: min(100%, max(21rem, (100dvh - 16rem) * 9 / 7)); }

.tools { display: grid; grid-auto-columns: minmax(0, 1fr); grid-auto-flow: column; gap: 2px; }

.tools label {
  position: relative;
  display: flex;
  flex-direction: column;
  gap: 0;
  align-items: center;
  padding: 0.2rem 0 0.1rem;
  border: 2px solid var(--rule);
  border-radius: 8px;
  background: var(--ivory);
  font-size: 0.7rem;
}

.tools input { position: absolute; inset: 0; width: 100%; height: 100%; margin: 0; opacity: 0; cursor: pointer; }
.tools label:has(:checked) { border-color: var(--ink); background: var(--gold); }
.tools label:has(:focus-visible) { outline: 2px solid var(--primary); outline-offset: 1px; }
.tools :global(svg) { width: 1.2rem; height: 1.2rem; }
.tip { margin: 0; color: var(--faded-ink); font-size: 0.78rem; line-height: 1.2; text-align: center; }
.swatch { width: 1.6rem; border-radius: 4px; font: bold 0.75rem/1.2rem var(--font-sans); text-align: center; }

.name-and-days { display: grid; grid-template-columns: minmax(0, 1fr) 5rem; gap: 0.6rem; }
.replacements { display: flex; flex-wrap: wrap; gap: 0.4rem; }
.replacements button { flex: auto; padding-inline: 0.4rem; }
