.essay { padding: 1.5rem 1rem 1.5rem 2rem }
header { display: flex; align-items: center; gap: 1rem; margin: 0 1rem 1.25rem 0 }
.heading { flex: 1; min-width: 0 }
.heading h1 { margin: 0; font-size: 1.8rem }
.heading p { margin: 0.2rem 0 0; font-size: 0.85rem }
.drafts { --gap: 0.35rem; margin: -0.5rem 1rem 1.25rem 0 }
.drafts a { display: flex; align-items: center; gap: 0.4rem; min-height: 2.4rem; padding: 0.3rem 0.7rem; border: 1px solid var(--border); border-radius: 6px; color: inherit; font-size: 0.9rem; text-decoration: none; white-space: nowrap }
.drafts a:hover { background: var(--accent) }
.drafts a[aria-current] { border-color: var(--primary-text); color: var(--primary-text); font-weight: 600 }
footer { display: grid; gap: 1rem; margin: 1rem 1rem 0 0; padding-top: 1rem; border-top: 1px solid var(--border) }
textarea { max-width: none; min-height: 4rem; color: var(--primary-text); font: italic 1.1rem/1.4 var(--font-serif) }

@media (max-width: 920px) {
  .essay { padding: 1.1rem }
  header, .drafts, footer { margin-right: 0 }
}

@media (max-width: 480px) {
  footer button:last-child { flex: 1 1 100% }
}
