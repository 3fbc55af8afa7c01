.since { margin-bottom: 1.4rem; padding: 0.9rem; border-radius: 6px; background: var(--paper); box-shadow: 0 0 0 1px var(--border) }
h2 { margin-bottom: 0.6rem }
p { margin: 0; font-size: 0.85rem }
ol { display: grid; gap: 0.9rem }
li { display: grid; grid-template-columns: minmax(0, 1fr); gap: 0.3rem; margin: 0; font-size: 0.85rem; overflow-wrap: anywhere }
li :global(blockquote) { font-size: 0.85rem; line-height: 1.35 }
.asked { display: flex; justify-content: space-between; align-items: baseline; gap: 0.5rem }
.title { font-weight: 600 }
.counts { margin-top: -0.25rem }
