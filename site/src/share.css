/* It lies over the brief, so that it moves nothing. */
.shared {
  position: absolute;
  grid-area: brief;
  inset: 0;
  z-index: 3;
  display: grid;
  grid-template-columns: minmax(0, 1fr) auto;
  gap: 0.1rem 0.3rem;
  align-content: center;
  align-items: center;
  padding-inline: 1.1rem;
  background: var(--parchment);
}

p { grid-column: 1 / -1; margin: 0; color: var(--faded-ink); font-size: 0.82rem; line-height: 1.25; }
input { width: 100%; }
