.workspace {
  display: grid;
  grid-template-columns: 14rem minmax(0, 54rem) 17rem;
  justify-content: center;
  align-items: start;
  align-content: start;
  gap: 1.25rem;
  padding: 1.25rem;
}

@media (min-width: 1181px) {
  .stack-column, .grade-column {
    display: grid;
    grid-template: minmax(0, 1fr) / minmax(0, 1fr);
    position: sticky;
    top: calc(var(--look-bars) + 1rem);
    max-height: calc(100dvh - var(--look-bars) - 2rem);
    overflow-y: auto;
    scrollbar-width: thin;

    /* This leaves room for focus rings, which the scrolling box would cut off. */
    margin: -0.25rem;
    padding: 0.25rem;
  }
}

@media (max-width: 1180px) {
  .workspace { grid-template-columns: minmax(0, 1fr) 16rem }
  .stack-column { grid-column: 1 / -1 }
}

@media (min-width: 921px) {
  .above-text { display: none }
}

@media (max-width: 920px) {
  .beside-text { display: none }
  .workspace { grid-template-columns: minmax(0, 1fr); padding: 0.75rem }
}
