.welcome {
  display: grid;
  grid-template-columns: minmax(0, 27rem) minmax(0, 42rem);
  place-content: center;
  align-items: center;
  gap: 3.5rem;
  min-height: calc(100dvh - var(--look-bars));
  padding: 2rem 2rem 4.5rem;
}

.pitch { display: grid; gap: 1.2rem }
.pitch > * { margin: 0 }
h1 { font-size: clamp(2.4rem, 5vw, 3.6rem); line-height: 1.1 }
h1 mark { padding: 0 0.12em; background: linear-gradient(transparent 55%, color-mix(in oklab, var(--mark) 60%, transparent) 55% 90%, transparent 90%); color: inherit }
.lead { font: 1.25rem/1.45 var(--font-serif) }
.pitch ol { display: grid; gap: 0.4rem; padding-inline-start: 1.3rem; font-size: 0.95rem }
.pitch li::marker { color: var(--primary-text); font-weight: 700 }
.pitch button { height: 2.7rem; padding-inline: 1.2rem; font-size: 0.95rem }

.preview { position: relative; margin: 0; padding: 1.5rem 1rem 2.5rem 2rem }
.preview header { display: flex; justify-content: space-between; align-items: center; margin: 0 1rem 0.75rem 0 }
.preview h2 { margin: 0; font-size: 1.6rem }

figcaption {
  position: absolute;
  inset: auto -1rem -3rem auto;
  padding: 0.9rem 1.1rem;
  background: var(--tint);
  box-shadow: var(--paper-shadow);
  color: var(--foreground);
  rotate: 2.5deg;
}

figcaption .eyebrow { color: var(--ink) }
figcaption ol { margin: 0.3rem 0 0; padding-inline-start: 1.2rem; font-size: 0.88rem }

@media (max-width: 1000px) {
  .welcome { grid-template-columns: minmax(0, 42rem); gap: 2rem; padding-inline: 1.25rem }
  .preview { padding: 1.1rem 1.1rem 5rem }
  figcaption { right: 0 }
}

@media (max-width: 480px) {
  .pitch button { flex: 1 1 100% }
}
