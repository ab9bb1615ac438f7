.herald { min-height: 2.8em; color: var(--faded-ink); font-size: 0.86rem; line-height: 1.4; }
.urgent { color: #8f3b1b; font-weight: bold; }
p { margin: 0; }

/* Its usual place may be off a small screen, so a notice takes the place of the shire's advice, and
   slides down its rail as the page scrolls. */
@media (max-width: 760px), (orientation: portrait), (max-height: 36rem) {
  .urgent .rail { position: absolute; grid-area: brief / brief / desk; inset: 0; z-index: 2; pointer-events: none; }

  .urgent p {
    position: sticky;
    top: 0;
    padding: 0.5rem var(--gutter);
    background: #ffe9a8;
    text-align: center;
    pointer-events: auto;
  }

  :global(.game:has(.urgent) .brief) { opacity: 0; }
}

/* There's only the land's name for it to cover here, and it mustn't cover the islands. */
@media ((width < 667px) or (orientation: portrait)) and (height < 39.25rem) {
  .urgent p { align-content: center; min-height: 2.2rem; padding-block: 0; line-height: 1.1rem; text-wrap: balance; }
}
