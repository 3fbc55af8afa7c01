.opener { display: block; width: 100%; border-radius: 6px; text-align: start }
.opener:hover, .opener[aria-expanded="true"] { background: var(--tint) }
.details { display: grid; gap: 0.75rem; -webkit-user-select: text; user-select: text }
.details p { margin: 0; font: 1rem/1.4 var(--font-serif) }
