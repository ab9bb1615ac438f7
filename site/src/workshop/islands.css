.heading { display: flex; align-items: center; justify-content: space-between; margin-bottom: 0.2rem; }
.heading button { gap: 0.2rem; padding-inline: 0.4rem; border: 1px solid var(--rule); background: var(--ivory); }
h3 { margin: 0; font-size: 1rem; }
[aria-disabled="true"] { opacity: 0.5; }

.islands :global(ul) { gap: 2px; margin: 0; }
.islands :global(li) { gap: 0.2rem; padding: 0; border: 0; background: none; box-shadow: none; }

.island {
  display: flex;
  flex: 1;
  flex-wrap: wrap;
  gap: 0 0.4rem;
  align-items: center;
  justify-content: space-between;
  min-height: 2.4rem;
  padding: 0 0.4rem;
  border: 2px solid var(--rule);
  border-left-width: 8px;
  border-radius: 8px;
  background: var(--ivory);
  color: var(--ink);
  font-size: 0.82rem;
}

.island[aria-pressed="true"] { border-color: var(--ink); background: var(--gold); }
.island small { color: inherit; }
