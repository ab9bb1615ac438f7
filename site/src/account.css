.account {
  padding: 0.6rem 0.9rem;
  border-radius: 12px;
  background: var(--ink);
  color: var(--parchment);
}

dl {
  display: grid;
  grid-template-columns: repeat(3, 1fr);
  gap: 0;
  margin: 0;
  text-align: center;
}

dt,
.calendar {
  color: #c3c9e2;
  font-size: 0.68rem;
  letter-spacing: 0.07em;
  text-transform: uppercase;
}

dd { margin: 0; font: bold 1.9rem/1.15 var(--font-heading); font-variant-numeric: lining-nums; }
.bill dd { color: #ff9c8a; }
.bill.fits dd { color: #a3e68c; }

.calendar { display: flex; gap: 3px; align-items: center; }
.calendar i { flex: 1; height: 6px; border-radius: 3px; background: var(--gold); transition: background 0.3s; }
.calendar i.spent { background: #49537a; }
.calendar span { margin-left: 0.3rem; }
