.scorecard { display: grid; gap: 1.4rem }
h2 { margin-bottom: 0.6rem }
p { margin: 0; font-size: 0.85rem }
ul, ol { display: grid; gap: 0.6rem }
section { padding-inline: 0.9rem }
.priorities { padding-block: 0.9rem; border-radius: 6px; background: var(--paper); box-shadow: 0 1px 2px #0002 }
.priorities h2, .priorities .cost { color: var(--primary-text) }
.priorities .title { font-weight: 600 }
.strengths .cost { color: var(--success) }

.group {
  display: grid;
  grid-template-columns: 1.4rem minmax(0, 1fr) auto;
  gap: 0.5rem;
  margin: 0;
  font-size: 0.85rem;
  line-height: 1.35;
  overflow-wrap: anywhere;
}

.group small { display: block; color: var(--muted-foreground); font-size: 0.76rem; text-wrap: balance }
.cost { font-weight: 600; font-variant-numeric: tabular-nums }
.dot { width: 0.55rem; height: 0.55rem; margin: 0.3rem auto; border-radius: 50%; background: var(--mark) }

.rank {
  height: 1.4rem;
  border-radius: 5px;
  background: var(--tint);
  color: var(--ink);
  font-weight: 700;
  line-height: 1.4rem;
  text-align: center;
}
