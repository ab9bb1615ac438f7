.ledger { border: 0; background: none; --row-background: transparent; }
.ledger :global(table) { width: 100%; min-width: 0; font-size: 0.86rem; }

.ledger :global(th),
.ledger :global(td) {
  height: auto;
  padding: 0.15rem 0.3rem;
  border-color: var(--rule);
  background: none;
}

.ledger :global(th) { color: var(--faded-ink); font-size: 0.68rem; letter-spacing: 0.07em; text-transform: uppercase; }
.ledger :global(td:last-child) { font-weight: bold; }

.swatch {
  display: inline-block;
  width: 1.2rem;
  height: 0.85rem;
  margin-right: 0.5rem;
  border-radius: 3px;
  vertical-align: -0.1rem;
}
