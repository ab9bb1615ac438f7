.survey { display: flex; flex-wrap: wrap; gap: 0 0.4rem; align-items: center; border-top: 3px double var(--rule); }
p { margin: 0; }

.report { flex: 0 0 100%; max-height: 25dvh; overflow-y: auto; color: #2f7d45; font-size: 0.88rem; font-weight: bold; line-height: 1.3; }
.report p { padding-bottom: 0.2rem; }
.report.unsound { color: #8f3b1b; }

.starting-bill { flex: 1; }
.starting-bill b { font: bold 1.5rem/1 var(--font-heading); font-variant-numeric: lining-nums; }
