aside { display: grid; grid-template-columns: minmax(0, 1fr); align-content: start; gap: .6rem; padding: .75rem 1rem 1.5rem 1.25rem; background: var(--well); }
section { display: grid; gap: .3rem; outline: none; }
header { display: flex; align-items: center; justify-content: space-between; }
h2 { margin: 0; font: 600 1.05rem var(--font-heading); }
p { margin: 0; padding: .5rem .7rem; border: 1px dashed var(--input); border-radius: 8px; font-size: .85rem; }

.ladder { gap: .3rem; }
.loose, .ladder > :global(li) { margin: 0; padding: .4rem .7rem; border: 1px solid var(--border); border-radius: 8px; background: var(--card); }
.ladder > :global(li) { gap: .2rem; padding-left: .2rem; }

.clause { display: flex; flex: 1; align-items: center; gap: .5rem; }
.words { display: grid; flex: 1; justify-content: stretch; gap: 0; font-size: .85rem; line-height: 1.35; text-align: start; }
.words:hover .sentence { text-decoration: underline; }
.effect { display: flex; align-items: center; gap: .4rem; color: var(--muted-foreground); font-size: .75rem; }
.off .sentence { color: var(--muted-foreground); text-decoration: line-through; }
input { flex: none; }

.always { margin-top: .4rem; padding-top: .75rem; border-top: 1px solid var(--border); }
.always ul { margin: 0; padding-left: 1rem; color: var(--muted-foreground); font-size: .8rem; }
