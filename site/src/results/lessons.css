.lesson { display: grid; grid-template-columns: 8rem minmax(0, 2fr) minmax(0, 3fr); gap: 1rem 2rem; padding: 1.5rem; break-inside: avoid }
.lesson > div { display: grid; align-content: start; justify-items: start; gap: 0.5rem }
.lesson p, .lesson h2 { margin: 0; overflow-wrap: anywhere }
.lesson h2 { font-size: 1.5rem }
.count { color: var(--ink); font: 1.2rem/1 var(--font-serif) }
.count strong { color: inherit; font-size: 3rem }
.pips { display: flex; flex-wrap: wrap; gap: 3px }
.pips span { width: 0.85rem; height: 1.1rem; border-radius: 2px 5px 2px 2px; background: var(--accent) }
.pips .filled { background: var(--mark) }
details { width: 100%; border: 0; font-size: 0.85rem }
details .row { --gap: 0.2rem 0.9rem }
select { width: auto }

@media (max-width: 760px) {
  .lesson { grid-template-columns: 6.5rem minmax(0, 1fr); column-gap: 1rem; padding: 1.1rem }
  .examples { grid-column: 1 / -1 }
}
