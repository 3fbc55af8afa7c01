.paragraph { display: grid; grid-template-columns: minmax(0, 1fr) 14rem }

.prose {
  margin: 0;
  padding: 0 1.25rem 1.1rem 0;
  font: 1.14rem/1.8 var(--font-serif);
  text-wrap: wrap;
  overflow-wrap: anywhere;
}

blockquote {
  margin: 0;
  padding: 0 0 0 0.75rem;
  border-inline-start: 2px solid var(--border);
  color: inherit;
  font: 1rem/1.5 var(--font-serif);
  overflow-wrap: anywhere;
}

.whole { padding: 0.6rem 1.25rem 0 0; text-align: end }

mark {
  padding: 0.12em 0;
  border-radius: 2px;
  background: var(--tint);
  color: inherit;
  box-decoration-break: clone;
}

mark.layered { box-shadow: 0 2px 0 var(--ink) }

/* Praise is underlined, so that it never looks like a mistake, even on a gray printout. */
mark.praised {
  background: none;
  text-decoration: underline 2px var(--mark);
  text-underline-offset: 0.28em;
}

sup {
  padding-inline: 0.2em;
  color: var(--ink);
  font: 700 0.66rem/0 var(--font-sans);
}

.margin {
  padding: 0.25rem 0 0.75rem 0.5rem;
  border-inline-start: 1px solid color-mix(in oklab, var(--primary) 35%, transparent);
}

.margin > li { margin: 0; break-inside: avoid }
.under > li { display: none }

/* When a highlight's first word wraps, its notes have to go with it. The empty box keeps them from
   being left at the end of the line above, and the word joiner ties that box to the word. */
.pin { white-space: nowrap }
.pin::before { content: ""; display: inline-block }
.pin::after { content: "\2060" }

/* Its margins cancel its width, so it takes no room from the text. */
.beside {
  position: relative;
  top: 0.25rem;
  float: right;
  clear: right;
  width: 13.45rem;
  margin: 0 -15.25rem 0 1.8rem;
  font: var(--font-size)/1.5 var(--font-sans);
  white-space: normal;
  -webkit-user-select: none;
  user-select: none;
}

.beside > span { display: block }

.note {
  display: grid;
  grid-template-columns: auto minmax(0, 1fr);
  gap: 0.45rem;
  padding: 0.16rem 0.3rem;
  font-size: 0.8rem;
  line-height: 1.2rem;
  overflow-wrap: anywhere;
}

.note-number {
  min-width: 1.2rem;
  height: 1.2rem;
  border-radius: 1rem;
  background: var(--tint);
  color: var(--ink);
  font-size: 0.68rem;
  font-weight: 700;
  text-align: center;
}

.star { display: inline; width: 0.8rem; height: 0.8rem; margin-inline-start: 0.25rem; color: var(--mark); fill: currentColor }
.repeat { color: var(--muted-foreground); font-size: 0.72rem; white-space: nowrap }

/* It's outlined and not filled, so that it's clear on a gray printout, or one with no backgrounds. */
.serious { padding: 0 0.3rem; border: 1px solid; border-radius: 3px; color: var(--foreground); font-size: 0.72rem; font-weight: 700; white-space: nowrap }

.aside { display: block; color: var(--primary-text); font: italic 0.95rem/1.25 var(--font-serif) }

/* Chromium stacks a line's floats from left to right, which is out of order in Arabic or Hebrew.
   There they only keep the room, and each note of the list is anchored to its pin or the note before.
   That takes three times as long to print, so other essays don't use it. */
@supports (anchor-scope: all) {
  @media print, (width > 640px) {
    .anchored {
      position: relative;
      anchor-scope: all;

      .pin::before { height: 0.9em; anchor-name: var(--pin) }
      .beside { visibility: hidden }

      .under > li {
        display: block;
        position: absolute;
        top: max(anchor(var(--pin) top, 0px), anchor(--note bottom, 0px));
        right: 0;
        width: 13.45rem;
        anchor-name: --note;
        break-inside: auto;
      }
    }
  }
}

@media screen and (max-width: 640px) {
  .paragraph { display: block }
  .prose { padding: 0 0 0.75rem }
  .pin { display: none }
  .under > li { display: list-item }
  .whole { text-align: start }
  .margin { margin-bottom: 1rem; padding-block: 0 }
  .margin:not(:has(li)) { display: none }
}

/* Padding that didn't fit at the foot of a sheet would take the whole note to the next. */
@media print {
  .note { margin-bottom: 0.32rem; padding-block: 0 }
}
