.verdict {
  display: flex;
  flex-direction: column;
  gap: 0.5rem;
  justify-content: center;
  min-height: var(--helm-height);
  padding: 0.45rem 0.9rem 0.6rem;
  border: 4px double var(--seal);
  border-radius: 12px;
  background: var(--ivory);
}

.paid { --seal: #2f7d45; }
.overdue { --seal: #b3372b; }

h3 { display: flex; align-items: center; justify-content: space-between; margin: 0; color: var(--seal); font-size: 1.45rem; }
p { margin: 0; font-size: 0.88rem; line-height: 1.35; }

@media (prefers-reduced-motion: no-preference) {
  .verdict { animation: stamped 0.3s ease-out; }
}

@keyframes stamped {
  from { opacity: 0; scale: 0.9; rotate: -2deg; }
}
