.compass {
  display: grid;
  grid-template: ". north ." "west rose east" ". south ." / 1fr 1fr 1fr;
  gap: 6px;
  height: var(--helm-height);
}

.compass p {
  grid-area: rose;
  place-self: center;
  margin: 0;
  color: var(--faded-ink);
  font: italic 0.85rem/1.15 var(--font-heading);
  text-align: center;
}

.wind {
  height: auto;
  padding: 0;
  gap: 0.25rem;
  border: 0;
  border-radius: 10px;
  background: #2c6fae;
  box-shadow: 0 3px 0 #1b4a78;
  color: white;
  touch-action: manipulation;
}

.wind:hover { filter: brightness(1.08); }
.wind:active { translate: 0 2px; box-shadow: none; }
.wind.advised { background: var(--gold); box-shadow: 0 3px 0 #9a6410; color: var(--ink); }
.wind.blocked { background: var(--rule); box-shadow: none; color: var(--faded-ink); }
.wind small { color: inherit; font-size: 0.82rem; }
.wind :global(svg) { width: 1.4rem; height: 1.4rem; fill: currentColor; rotate: var(--bearing); }

.to-north { grid-area: north; --bearing: 0deg; }
.to-east { grid-area: east; --bearing: 90deg; }
.to-south { grid-area: south; --bearing: 180deg; }
.to-west { grid-area: west; --bearing: 270deg; }

.corrections { display: flex; gap: 6px; }
.corrections button { flex: 1; padding-inline: 0; touch-action: manipulation; }
