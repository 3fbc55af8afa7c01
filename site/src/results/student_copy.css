article.sheet { padding: clamp(1.1rem, 4vw, 2.5rem); overflow-wrap: anywhere }
header { display: flex; justify-content: space-between; align-items: center; gap: 1rem }
h2 { margin: 0.2rem 0 0; font-size: 2rem }
h3 { margin: 1.75rem 0 0.7rem; break-after: avoid }
h3.urgent { color: var(--primary-text) }
.closing { margin: 0.9rem 0 0; color: var(--primary-text); font: italic 1.2rem/1.45 var(--font-serif); white-space: pre-line }
.rubric { display: grid; grid-template-columns: repeat(auto-fit, minmax(8.4rem, 1fr)); gap: 0.7rem 1.25rem; margin-top: 1.4rem }
.which-draft { margin: 0.3rem 0 0; font-size: 0.95rem }
.since { break-inside: avoid }
.since p { margin: 0 0 0.5rem }
.since li { display: flex; justify-content: space-between; align-items: center; gap: 1rem; margin: 0; padding-block: 0.45rem; border-top: 1px solid var(--border) }
.since strong { margin-inline-end: 0.3rem }
.counts { display: inline-block }
.priorities { display: grid; grid-template-columns: repeat(auto-fit, minmax(12rem, 1fr)); gap: 0.75rem; break-inside: avoid }

.priorities > li {
  display: flex;
  flex-direction: column;
  gap: 0.6rem;
  margin: 0;
  padding: 0.9rem;
  border: 1px solid var(--tint);
  border-radius: 6px;
  background: color-mix(in oklab, var(--tint) 22%, transparent);
}

.priorities h4 { display: flex; align-items: baseline; gap: 0.5rem; margin: 0; color: var(--ink); font-size: 0.95rem }
.priorities p { margin: 0; font-size: 0.88rem }
.priorities .cost { margin-top: auto }
.rank { font: 700 1.6rem/1 var(--font-serif) }
.remarks li { display: flex; flex-wrap: wrap; gap: 0 1.5rem; margin: 0; padding-block: 0.45rem; border-top: 1px solid var(--border); break-inside: avoid }
.remarks span { flex: 1 1 18rem }
.remarks span strong { margin-inline-end: 0.3rem }

@media print {
  article.sheet { padding: 0.5rem; zoom: 0.85 }
}
