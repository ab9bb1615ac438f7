.survey { display: flex; flex-wrap: wrap; gap: 0 0.4rem; align-items: center; border-top: 3px double var(--rule); }
p { margin: 0; }

.report { flex: 0 0 100%; max-height: 25dvh; overflow-y: auto; color: #2f7d45; font-size: 0.88rem; font-weight: bold; line-height: 1.3; }
.report p { padding-bottom: 0.2rem; }
.report.unsound { color: #8f3b1b; }

.starting-bill { flex: 1; }
.starting-bill b { font: bold 1.5rem/1 var(--font-heading); font-variant-numeric: lining-nums; }

/* Where the dialog can grow, a line is kept for the report, so that it doesn't move the buttons. */
@media (min-width: 761px) and (min-height: 36.1rem) {
  .report { min-height: calc(1lh + 0.2rem); }
}

/* On a phone held sideways, it goes beside the buttons, so that it takes no room from the map. */
@media (min-width: 761px) and (max-height: 36rem) {
  .starting-bill { flex: none; order: -1; margin-right: 0.6rem; }
  .report { flex: 1; }
  .report p { padding-bottom: 0; }
}
