.editor { width: min(34rem, 100vw - 1.5rem); max-width: none; }
h2 { font: 600 1.35rem var(--font-heading); }
p { margin: 0; }

/* The least height stops the dialog from jumping while a number is being retyped. */
.preview { display: grid; align-content: center; gap: .6rem; min-height: 8.5rem; padding: .85rem 1rem; border-radius: var(--radius); background: var(--well); }
.sentence { font: italic 1.15rem/1.3 var(--font-heading); }
.remove { margin-right: auto; }
