@import "stet/look";

/* A red pen, and white paper on a warm desk. */
@palette { color: #b5362b; gray: warm }

:root {
  --font-serif: Charter, "Iowan Old Style", "Sitka Text", Georgia, "Liberation Serif", serif;
  --font-heading: var(--font-serif);
  --desk: light-dark(#f4efe6, #171412);
  --background: light-dark(#fffefb, #24201d);
  --paper: var(--background);
  --paper-shadow: 0 1px 2px #3b2a1018, 0 8px 28px -12px #3b2a1038;
}

/* Each category has a highlighter: a tint to go behind text, a bright mark, and an ink to read. */
[data-color] {
  --tint: light-dark(oklch(0.93 0.06 var(--hue)), oklch(0.37 0.065 var(--hue)));
  --mark: oklch(var(--lightness, 0.72) 0.14 var(--hue));
  --ink: light-dark(oklch(0.44 0.12 var(--hue)), oklch(0.86 0.1 var(--hue)));
}

[data-color="violet"] { --hue: 300 }
[data-color="blue"] { --hue: 240 }
[data-color="green"] { --hue: 160 }
[data-color="yellow"] { --hue: 98; --lightness: 0.82 }
[data-color="pink"] { --hue: 355 }
[data-color="orange"] { --hue: 55 }

@media screen {
  body, .shell { background: var(--desk) }
  .shell > header { padding-inline: 1.25rem; background: var(--paper) }
  .shell > main { background: none }
}

.brand { font-family: var(--font-serif); font-size: 1.2rem }
.tools { --gap: 0.15rem; flex-wrap: nowrap }
h2 { font-family: var(--font-serif) }
.storage-alert { position: fixed; inset: 3.75rem 1rem auto; z-index: 5; width: fit-content; margin: 0 auto; box-shadow: var(--paper-shadow) }

/* This one may be up for days, so it covers nothing, and the other doesn't cover its buttons. */
.storage-alert.unreadable { position: static; display: flex; flex-wrap: wrap; align-items: center; gap: 0.5rem; width: auto; margin: 0.75rem 1.25rem 0; box-shadow: none }
.storage-alert.unreadable p { flex: 1 1 24rem; margin: 0 }
.storage-alert:not(.unreadable):has(~ .unreadable) { position: sticky; width: auto; margin: 0.75rem 1.25rem 0 }

/* This one is long, and stays until she reloads. */
.storage-alert.behind { position: sticky; width: auto; margin: 0.75rem 1.25rem 0 }

dialog h2 { font-size: 1.4rem }

.sheet {
  background: var(--paper);
  border: 0;
  border-radius: 6px;
  box-shadow: var(--paper-shadow);
  padding: 1.25rem;
}

/* A button that stands on the desk, where the usual gray one would hardly show. */
.raised { box-shadow: 0 1px 2px #0003 }
.raised:not(:hover) { background: var(--paper) }

:where(.eyebrow) { margin: 0 }

.eyebrow {
  color: var(--muted-foreground);
  font: 600 0.72rem/1.4 var(--font-sans);
  letter-spacing: 0.08em;
  text-transform: uppercase;
}

:where(.bare-list) { margin: 0; padding: 0; list-style: none }

/* A category's name, in its own color. */
.tag {
  display: inline-block;
  max-width: 9rem;
  overflow: hidden;
  padding: 0.05rem 0.45rem;
  border-radius: 4px;
  background: var(--tint);
  color: var(--ink);
  font: 600 0.72rem/1.5 var(--font-sans);
  text-overflow: ellipsis;
  vertical-align: middle;
  white-space: nowrap;
}

/* On a touch screen the bank keeps to the bottom, clear of the word that's to be tapped next. */
@media (pointer: coarse) {
  .picker-panel { inset: auto 0 0.5rem !important; margin-inline: auto !important }
}

/* A heading that can be edited where it stands. */
.in-place {
  width: 100%;
  height: auto;
  min-height: 0;
  margin-inline-start: -0.3rem;
  padding: 0.1rem 0.3rem;
  background: none;
  font: inherit;
  text-overflow: ellipsis;
}

.in-place:not(:hover, :focus) { border-color: transparent; box-shadow: none }

/* A screen that's read from top to bottom. */
.screen {
  display: grid;
  grid-template-columns: minmax(0, 1fr);
  align-content: start;
  gap: 1.25rem;
  width: min(76rem, 100%);
  margin-inline: auto;
  padding: 1.75rem clamp(0.75rem, 3vw, 1.25rem) 3rem;
}

.screen > header { display: flex; flex-wrap: wrap; justify-content: space-between; align-items: center; gap: 1rem }
.screen > header h1 { font-size: 2rem }

/* A form's fields, two to a row. */
.pair { display: grid; grid-template-columns: repeat(2, minmax(0, 1fr)); gap: 1rem }
.sheet.empty { padding-block: 4rem }

@media print {
  :root { color-scheme: light; print-color-adjust: exact }
  :root, body, .shell, .shell > main { background: none }
  .shell > header, .toasts, .screen-only { display: none !important }
  .screen { display: block; padding: 0 }
  .sheet { background: none; box-shadow: none }
}
