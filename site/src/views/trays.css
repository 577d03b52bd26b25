.trays { display: grid; grid-template-columns: repeat(auto-fit, minmax(min(15.5rem, 100%), 1fr)); gap: .75rem; }

.tray { padding: .65rem; border-radius: var(--radius); background: var(--well); }
h3 { margin: 0 .25rem .5rem; font: 600 .9rem var(--font-sans); }
p { margin: 0; padding: 1.5rem .5rem; text-align: center; }
ul { display: grid; gap: .35rem; margin: 0; padding: 0; list-style: none; }
li { margin: 0; }

.letter {
  --team-icon-size: 1.6rem;
  display: grid;
  grid-template-columns: auto minmax(0, 1fr);
  gap: 0 .6rem;
  width: 100%;
  padding: .5rem .6rem;
  border: 1px solid var(--border);
  border-radius: calc(var(--radius) - 2px);
  background: var(--card);
  font-size: .85rem;
  line-height: 1.35;
  text-align: start;
}
button.letter:hover { border-color: var(--primary-text); }
.letter > :global(.team-icon) { grid-row: span 4; align-self: start; }
.heading { display: flex; flex-wrap: wrap; align-items: baseline; justify-content: space-between; gap: 0 .5rem; }
.note { color: var(--tone-text); font-size: .75rem; }
small { color: var(--muted-foreground); font-size: .75rem; }

@media (prefers-reduced-motion: no-preference) {
  .letter { transition: translate .25s; }
  @starting-style { .letter { translate: 0 -.5rem; } }
}
