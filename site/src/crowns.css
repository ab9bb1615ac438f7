.crowns { display: inline-flex; gap: 0.1em; }
i { display: flex; color: #c4b58e; }
.won { color: #9a6410; }
.won :global(svg) { fill: var(--gold); }
