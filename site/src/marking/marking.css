.workspace {
  display: grid;
  grid-template-columns: 13rem minmax(0, 54rem) 17rem;
  justify-content: center;
  align-items: start;
  align-content: start;
  gap: 1.25rem;
  padding: 1.25rem;
}

.essay { padding: 1.5rem 1rem 1.5rem 2rem }
.essay > header { display: flex; align-items: center; gap: 1rem; margin: 0 1rem 1.25rem 0 }
.heading { flex: 1; min-width: 0 }
.heading h1 { margin: 0; font-size: 1.8rem }
.heading p { margin: 0.2rem 0 0; font-size: 0.85rem }

@media (min-width: 1181px) {
  .stack-column, .grade-column {
    position: sticky;
    top: calc(var(--look-bars) + 1rem);
    max-height: calc(100dvh - var(--look-bars) - 2rem);
    overflow-y: auto;

    /* This leaves room for focus rings, which the scrolling box would cut off. */
    margin: -0.25rem;
    padding: 0.25rem;
  }
}

@media (max-width: 1180px) {
  .workspace { grid-template-columns: minmax(0, 1fr) 16rem }
  .stack-column { grid-column: 1 / -1 }
}

@media (max-width: 920px) {
  .workspace { grid-template-columns: minmax(0, 1fr); padding: 0.75rem }
  .essay { padding: 1.1rem }
  .essay > header { margin-right: 0 }
}
