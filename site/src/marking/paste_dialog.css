.paste { width: min(44rem, 100vw - 1.5rem); max-width: none }
form { max-width: none }
.revisions { margin: 0; color: inherit }
label { margin-bottom: 0.5rem; color: var(--muted-foreground); font-weight: 400 }
textarea { width: 100%; max-width: none; height: min(18rem, 35dvh); font: 1.05rem/1.5 var(--font-serif); field-sizing: fixed }
.found { display: flex; flex-wrap: wrap; gap: 0.35rem; max-height: 7rem; overflow-y: auto }
.found li { margin: 0 }
.files { margin-inline-end: auto }
