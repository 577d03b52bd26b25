.stack { --gap: .75rem; }
.who { display: flex; flex-wrap: wrap; align-items: center; justify-content: space-between; gap: .75rem; }
.portrait { display: flex; flex: 1 1 20rem; align-items: center; gap: .75rem; }
.portrait :global(.avatar) { width: 2.6rem; height: 2.6rem; font-size: .95rem; }
h2 { margin: 0; outline: none; font: 600 1.3rem/1.25 var(--font-heading); }
h2 .badge { font-family: var(--font-sans); vertical-align: middle; }
p { margin: 0; }

@media (max-width: 30rem) {
  .segmented { width: 100%; }
  .segmented button { flex: auto; padding-inline: .2rem; }
}
