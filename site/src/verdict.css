.verdict {
  display: flex;
  flex-direction: column;
  gap: 0.5rem;
  justify-content: center;
  min-height: var(--helm-height);
  padding: 0.45rem 0.9rem 0.6rem;
  border: 4px double var(--seal);
  border-radius: 12px;
  background: #fffdf4;
}

.paid { --seal: #2f7d45; }
.overdue { --seal: #b3372b; }

h3 { display: flex; align-items: center; justify-content: space-between; margin: 0; color: var(--seal); font-size: 1.45rem; }
p { margin: 0; font-size: 0.88rem; line-height: 1.35; }

@media (max-width: 760px), (orientation: portrait), (max-height: 36rem) {
  .verdict { display: grid; gap: 0; align-content: center; justify-content: stretch; min-height: 5rem; padding: 0.1rem 0.6rem; }
  .paid { grid-template-columns: 1fr 7.5rem; column-gap: 0.6rem; }
  h3 { font-size: 1.1rem; line-height: 1.2; }
  p { font-size: 0.78rem; line-height: 1.2; }
  button { grid-area: 1 / 2 / 3; align-self: center; height: auto; min-height: 2.75rem; padding-inline: 0.5rem; white-space: normal; }
}

@media (667px <= width <= 760px) and (orientation: landscape) {
  .paid { grid-template-columns: 1fr 5.2rem; }
  button { padding-inline: 0.2rem; font-size: 0.85rem; }
  button :global(svg) { display: none; }
}

@media (prefers-reduced-motion: no-preference) {
  .verdict { animation: stamped 0.3s ease-out; }
}

@keyframes stamped {
  from { opacity: 0; scale: 0.9; rotate: -2deg; }
}
