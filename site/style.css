@import "stet/look";

@palette { color: #22406e; gray: warm }

:root {
  --font-heading: "Iowan Old Style", Charter, Georgia, "Liberation Serif", serif;
  --radius: 10px;
  --well: light-dark(#f5f2eb, #22201d);
}

/* Each outcome has one color everywhere: a bright one for shapes, and a readable one for words. */
.on_time { --tone: #2f9e6a; --tone-text: light-dark(#187347, #6fd6a2); }
.late { --tone: #e9a21b; --tone-text: light-dark(#8f5a00, #f2c063); }
.lost { --tone: #dc4b3e; --tone-text: light-dark(#b92f24, #ff958a); }

/* In high contrast, outcomes differ only in shape, and take the color that was chosen for text. */
@media (forced-colors: active) {
  .on_time, .late, .lost { --tone: CanvasText; }
}

/* The stripe along the top is an airmail envelope's. */
.app > header {
  display: flex;
  flex-wrap: wrap;
  align-items: center;
  gap: .25rem 1rem;
  padding: .85rem 1.25rem .55rem;
  border-bottom: 1px solid var(--border);
  background: repeating-linear-gradient(-45deg, #dc4b3e 0 14px, transparent 0 24px, #2f5da8 0 38px, transparent 0 48px) top / 100% 5px no-repeat;
}
.app > header h1 { display: flex; align-items: center; gap: .5rem; margin: 0; font-size: 1.45rem; }
.app > header p { margin: 0; }

main { display: grid; grid-template-columns: minmax(0, 1fr); grid-auto-rows: max-content; gap: .75rem; padding: 1rem 1.25rem 2rem; }

.report { display: grid; grid-template-columns: minmax(0, 1fr); gap: .75rem; margin: 0; padding: 0; }
.report-heading { display: flex; flex-wrap: wrap; align-items: center; justify-content: space-between; gap: .75rem; }
.report-heading h2 { font: 600 1.3rem/1.25 var(--font-heading); }

/* On a narrow screen the results come first, and the clauses follow them. */
.app { display: grid; grid-template-columns: minmax(0, 1fr); }
.app > aside { order: 1; }

/* This keeps to the foot of the window, and has a row of its own that the rest can be scrolled clear of. */
.unsaved { position: sticky; z-index: 10; bottom: 0; order: 2; grid-column: 1 / -1; margin: 0; border-radius: 0; }
:root:has(.unsaved) { scroll-padding-bottom: 6rem; }

/* On a wide screen the clauses and the results are side by side, and each scrolls by itself. */
@media screen and (min-width: 62rem) {
  .app { grid-template: auto minmax(0, 1fr) / 22.5rem minmax(0, 1fr); height: 100dvh; }
  .app > header { grid-column: 1 / -1; }
  .app > aside { order: 0; border-right: 1px solid var(--border); }
  .app > aside, main { position: relative; overflow-y: auto; }
}
