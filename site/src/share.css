/* It lies over the brief, so that it moves nothing. */
.shared {
  position: absolute;
  grid-area: brief;
  inset: 0;
  z-index: 3;
  display: grid;
  grid-template-columns: minmax(0, 1fr) auto;
  gap: 0.1rem 0.3rem;
  align-content: center;
  align-items: center;
  padding-inline: var(--gutter);
  background: var(--parchment);
}

header { grid-column: 1 / -1; display: flex; align-items: center; justify-content: space-between; }
p, label { margin: 0; font-size: 0.82rem; line-height: 1.25; }
p { color: var(--faded-ink); }
label { display: flex; gap: 0.35rem; align-items: center; min-height: 1.5rem; white-space: nowrap; }
label input { margin: 0; }
.shared > input { width: 100%; }

/* A link that doesn't fit loses its start instead of its winds. */
.has-winds { direction: rtl; text-align: left; }
