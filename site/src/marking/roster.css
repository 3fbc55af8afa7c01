.roster { display: grid; grid-template-columns: minmax(0, 1fr); gap: 0.7rem }
ul { scrollbar-width: thin }
h2 { margin: 0; font-size: 1.05rem }
.progress { gap: 0.3rem }
progress { width: 100%; height: 5px }
li { margin: 0; scroll-margin: 4rem }

a {
  position: relative;
  display: flex;
  align-items: center;
  gap: 0.5rem;
  padding: 0.5rem 0.55rem;
  border-radius: 6px;
  color: inherit;
  font-size: 0.9rem;
  outline-offset: -2px;
  text-decoration: none;
}

a:hover { background: var(--accent) }
a[aria-current] { background: var(--paper); box-shadow: 0 1px 2px #0002; font-weight: 600 }
a :global(svg) { flex: none; color: var(--muted-foreground) }
a.done :global(svg) { color: var(--success) }
.student { flex: 1; overflow: hidden; text-overflow: ellipsis; white-space: nowrap }
.points { color: var(--muted-foreground); font-variant-numeric: tabular-nums }

@media (min-width: 1181px) {
  .roster { grid-template-rows: auto auto auto minmax(0, 1fr) }
  ul { overflow-y: auto }
}

@media (max-width: 1180px) {
  .roster { grid-template-columns: minmax(0, 1fr) auto; gap: 0.4rem 1rem }
  h2, ul, .sample { grid-column: 1 / -1 }
  ul { display: flex; overflow-x: auto; padding-bottom: 0.25rem }
}
