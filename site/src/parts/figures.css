.total {
  flex: none;
  margin: 0;
  padding: 0.55rem 1.05rem;
  border: 2px solid;
  border-radius: 55% 45% 52% 48% / 58% 50% 50% 42%;
  color: var(--primary-text);
  font: italic 1.05rem/1.1 var(--font-serif);
  white-space: nowrap;
  rotate: -5deg;
}

.total strong { color: inherit; font-size: 1.9rem }

.verdict { flex: none; white-space: nowrap }

.category-bar {
  display: grid;
  grid-template-columns: minmax(0, 1fr) auto;
  align-content: end;
  gap: 0.2rem 0.5rem;
  margin: 0;
  font-size: 0.85rem;
  overflow-wrap: anywhere;
}

.earned { color: var(--muted-foreground); font-variant-numeric: tabular-nums }
.track { grid-column: 1 / -1; height: 6px; border-radius: 3px; background: var(--accent) }
.fill { display: block; height: 100%; border-radius: inherit; background: var(--mark) }

@media (prefers-reduced-motion: no-preference) {
  .fill { transition: width 0.3s }
}
