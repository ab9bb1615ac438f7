.roster {
  grid-area: window;
  z-index: 1;
  display: flex;
  flex-direction: column;
  gap: 4px;
  place-self: start;
  padding: 0.7rem;
}

h3 { margin: 0; font: bold 0.68rem var(--font-sans); letter-spacing: 0.07em; text-transform: uppercase; }

button {
  display: flex;
  gap: 0.6rem;
  align-items: center;
  justify-content: space-between;
  padding: 0.25rem 0.5rem;
  border-left: 8px solid;
  border-radius: 6px;
  background: var(--ink);
  color: #dde1f3;
  font-size: 0.82rem;
  font-weight: bold;
  transition: background 0.2s;
}

button.sunlit { background: var(--ivory); color: var(--ink); }
button[aria-pressed="true"] { box-shadow: 0 0 0 3px var(--gold); }
small { display: flex; gap: 0.2rem; align-items: center; color: inherit; font-weight: normal; }
