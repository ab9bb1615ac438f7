.herald { min-height: 2.8em; color: var(--faded-ink); font-size: 0.86rem; line-height: 1.4; }
.urgent { color: #8f3b1b; font-weight: bold; }
p { margin: 0; }
