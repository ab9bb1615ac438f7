.help { width: min(36rem, 100vw - 1.5rem); max-width: none; }
ol { display: grid; gap: 0.4rem; padding-left: 1.3rem; }
.help :global(dl.shortcuts) { display: block; columns: 9rem 3; column-gap: 2rem; }
.help :global(dl.shortcuts > div) { padding-block: 0.15rem; break-inside: avoid; }
