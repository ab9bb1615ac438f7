.herald { min-height: 2.8em; margin: 0; color: var(--faded-ink); font-size: 0.86rem; line-height: 1.4; }
.urgent { color: #8f3b1b; font-weight: bold; }

/* Its usual place may be off a phone's screen, so a notice covers the shire's advice instead. */
@media (max-width: 760px), (orientation: portrait) {
  .urgent {
    position: absolute;
    grid-area: brief;
    inset: 0;
    display: grid;
    place-items: center;
    padding-inline: 1.1rem;
    background: #ffe9a8;
    text-align: center;
  }
}
