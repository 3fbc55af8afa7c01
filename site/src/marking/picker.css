.picker {
  display: grid;
  grid-template-columns: minmax(0, 1fr);
  gap: 0.35rem;
  width: min(25rem, 100vw - 1rem);
  padding: 0.5rem;
  border: 1px solid var(--border);
  border-radius: 10px;
  background: var(--popover);
  box-shadow: 0 14px 40px -8px #0005;
}

header { display: flex; align-items: center; gap: 0.15rem; padding-inline-start: 0.5rem }
header button { flex: none }

header > :first-child {
  flex: 1;
  overflow: hidden;
  color: var(--muted-foreground);
  font: italic 0.95rem/1.4 var(--font-serif);
  text-overflow: ellipsis;
  white-space: nowrap;
}

.picker :global([role="listbox"]) { max-height: min(14rem, 26dvh); padding: 0; border: 0; overflow-y: auto }
.offer { display: flex; flex: 1; align-items: center; gap: 0.5rem; min-width: 0 }
.title { flex: 1; overflow-wrap: anywhere }
.effect { min-width: 2.4rem; font-size: 0.8rem; font-variant-numeric: tabular-nums; text-align: end }
