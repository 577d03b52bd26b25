.matrix :global(table) { width: 100%; min-width: 54rem; table-layout: fixed; }
.matrix :global(th) { padding: .3rem .1rem; font-size: .7rem; line-height: 1.2; text-align: center; white-space: normal; }
.matrix :global(td) { height: auto; padding: 1.5px; border: 0; }
.matrix :global(th:first-child) { width: 9rem; padding-inline: .3rem; text-align: start; }
.matrix :global(th:last-child) { width: 2.5rem; text-align: end; }

.square { --heat: 0%; display: grid; place-content: center; width: 100%; height: 2.1rem; border-radius: 5px; background: color-mix(in oklab, #c2362a var(--heat), var(--well)); font-variant-numeric: tabular-nums; }
.heat-1 { --heat: 12%; }
.heat-2 { --heat: 30%; }
.heat-3 { --heat: 52%; }
.heat-4, .heat-5 { --heat: 74%; }
.heat-5 { font-weight: 600; }
button.square:hover, .square[aria-pressed="true"] { box-shadow: inset 0 0 0 2px var(--foreground); }

/* White figures need their background, which a printout may leave out. */
@media screen {
  .heat-5 { --heat: 100%; color: white; }
}

@media (forced-colors: active) {
  .square[aria-pressed="true"] { border: 4px solid Highlight; background: Canvas; box-shadow: none; color: CanvasText; }
}

h3 { margin: .25rem 0 .5rem; font: 600 1.1rem var(--font-heading); }
ul { display: grid; grid-template-columns: repeat(auto-fill, minmax(13.5rem, 1fr)); gap: .35rem; margin: 0; padding: 0; list-style: none; }
li { margin: 0; }
li button { display: grid; grid-template-columns: 1fr auto; gap: 0; width: 100%; padding: .4rem .65rem; border: 1px solid var(--border); border-radius: 8px; background: var(--card); font-size: .85rem; text-align: start; }
li button:hover { border-color: var(--primary-text); }
small { font-size: .75rem; }
.fate { grid-column: 1 / -1; color: var(--tone-text); }
