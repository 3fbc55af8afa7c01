/* The page draws its own selection, so the browser's is turned off. */
#essay-text { position: relative; outline: none; -webkit-user-select: none; user-select: none }

/* A ring round the whole essay would be lost on a long one, so the hint shows the focus. */
#essay-text:focus-visible #how-to-mark { box-shadow: inset 0 0 0 1.5px var(--ring); color: var(--foreground) }

#how-to-mark {
  margin: 0 1rem 1rem 0;
  padding: 0.4rem 0.7rem;
  border-radius: 6px;
  background: var(--desk);
  color: var(--muted-foreground);
  font-size: 0.8rem;
}

/* The clear borders fill the space between lines, so that a drag can begin there. */
.word { border-block: 0.34em solid transparent; cursor: text; touch-action: manipulation }
.word.selected { background: linear-gradient(light-dark(#3a322c, #f1e7da) 0 0) no-repeat; color: var(--paper) }

/* The space after the last selected word isn't part of the passage. */
.word.trimmed { background-size: calc(100% - 0.2em) 100% }

.with-finger { display: none }

@media (pointer: coarse) {
  .with-mouse { display: none }
  .with-finger { display: inline }
  .word { scroll-margin-bottom: 42dvh }
}
