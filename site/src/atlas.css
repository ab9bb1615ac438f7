.atlas { width: min(58rem, 100vw - 1.5rem); max-width: none; }
.total { margin: 0; color: var(--faded-ink); }
.places { display: grid; grid-template-columns: repeat(auto-fill, minmax(8.2rem, 1fr)); gap: 0.6rem; }

.place {
  display: flex;
  flex-direction: column;
  gap: 0.3rem;
  align-items: start;
  padding: 0.45rem;
  border: 2px solid var(--rule);
  border-radius: 10px;
  background: #fffdf4;
  text-align: start;
}

.place:hover { border-color: var(--gold); }
.place[aria-current="true"] { border-color: var(--primary); }
.place strong { flex: 1; font: bold 0.9rem/1.2 var(--font-heading); }
.thumbnail { width: 100%; height: 4.6rem; border-radius: 5px; }

.beyond { display: flex; flex-wrap: wrap; gap: 0.6rem; }
.beyond button { flex: 1 0 14rem; min-height: 3rem; border: 2px solid var(--rule); background: #fffdf4; }
