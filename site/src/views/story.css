p { display: flex; align-items: center; gap: .3rem; margin: 0; }
h2 { margin: .4rem 0 1rem; font: 600 1.35rem var(--font-heading); }
.closing { margin-bottom: 1rem; padding: .5rem .75rem; border-radius: 8px; background: var(--well); }
ol { margin: 0; padding: 0; list-style: none; }

/* The steps are beads on a thread, and only the last has its outcome's color. */
li { position: relative; display: grid; margin: 0 0 0 .4rem; padding: 0 0 1rem 1.1rem; border-left: 2px solid var(--border); }
li:last-child { border-color: transparent; }
li::before { content: ""; position: absolute; top: 0; left: -7px; width: 12px; height: 12px; border-radius: 50%; background: var(--tone, var(--muted-foreground)); print-color-adjust: exact; forced-color-adjust: none; }
b { color: var(--tone-text, inherit); font-weight: 600; }
small { color: var(--muted-foreground); }
.when { margin-bottom: .2rem; line-height: 1; }
