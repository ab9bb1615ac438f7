.account {
  padding: 0.6rem 0.9rem;
  border-radius: 12px;
  background: var(--ink);
  color: var(--parchment);
}

dl {
  display: grid;
  grid-template-columns: repeat(3, 1fr);
  gap: 0;
  margin: 0;
  text-align: center;
}

dt,
.calendar {
  color: #c3c9e2;
  font-size: 0.68rem;
  letter-spacing: 0.07em;
  text-transform: uppercase;
}

dd { margin: 0; font: bold 1.9rem/1.15 var(--font-heading); font-variant-numeric: lining-nums; }
.bill dd { color: #ff9c8a; }
.bill.fits dd { color: #a3e68c; }

.calendar { display: flex; gap: 3px; align-items: center; }
.calendar i { flex: 1; height: 6px; border-radius: 3px; background: var(--gold); transition: background 0.3s; }
.calendar i.spent { background: #49537a; }
.calendar span { margin-left: 0.3rem; }

@media (max-width: 760px), (orientation: portrait), (max-height: 36rem) {
  .account { padding-block: 0.2rem; }
  dl { display: flex; justify-content: space-between; }
  dl div { display: flex; gap: 0.35rem; align-items: baseline; }
  dd { min-width: 1em; font-size: 1.5rem; text-align: start; }
  .calendar { line-height: 1.2; }
}

@media ((width < 667px) or (orientation: portrait)) and (height < 39.25rem) {
  dd { font-size: 1.2rem; }
}

@media (667px <= width <= 760px) and (orientation: landscape) {
  .account { padding-inline: 0.5rem; }
  dd { font-size: 1.2rem; }
}
