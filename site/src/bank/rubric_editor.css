h2 { margin: 0; font-size: 1.3rem }
h2 small { display: inline; margin-inline-start: 0.4rem; font: 0.85rem var(--font-sans) }
.categories { display: grid; grid-template-columns: repeat(auto-fit, minmax(9rem, 1fr)); gap: 0.6rem }
.categories li { margin: 0 }

.categories button {
  display: grid;
  grid-template-columns: minmax(0, 1fr) auto;
  gap: 0.1rem;
  width: 100%;
  height: 100%;
  padding: 0.7rem 0.9rem;
  border-radius: 6px;
  background: var(--tint);
  color: var(--ink);
  overflow-wrap: anywhere;
  text-align: start;
}

.categories button:hover { box-shadow: inset 0 0 0 2px var(--mark) }
.categories strong { color: inherit; font: 700 1.7rem/1.1 var(--font-serif) }
.name { font-weight: 600 }
.swatch { background-color: var(--tint); text-transform: capitalize }
.delete { margin-inline-end: auto }
