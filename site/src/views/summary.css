.summary { display: flex; flex-wrap: wrap; align-items: center; gap: .75rem 3rem; }
p { flex: 3 1 20rem; margin: 0; color: var(--muted-foreground); font: 1.1rem/1.35 var(--font-heading); }
b { color: var(--foreground); white-space: nowrap; }

.figures { flex: 1 1 21rem; }
dl { display: grid; grid-template-columns: repeat(3, 1fr); gap: .5rem; margin: 0 0 .3rem; }
dl > div { display: block; }
dt { color: var(--muted-foreground); font-size: .8rem; }
dd { margin: 0; }
.count { color: var(--tone-text); font: 700 1.9rem/1.1 var(--font-heading); font-variant-numeric: lining-nums; }

/* A change doesn't take its total's color, since fewer emails on time would then look like good news. */
.change { padding: .1rem .35rem; border-radius: 1rem; background: color-mix(in srgb, var(--foreground) 10%, transparent); color: var(--foreground); font-size: .75rem; font-weight: 600; vertical-align: .3rem; }

.shares { display: flex; gap: 2px; min-width: 7rem; height: .5rem; print-color-adjust: exact; forced-color-adjust: none; }
.shares span { border-radius: 3px; background: var(--tone); transition: flex-grow .3s; }

/* With one color for them all, the shares are solid, hollow and hatched, after the timeline's marks. */
@media (forced-colors: active) {
  .shares span { box-shadow: inset 0 0 0 1px var(--tone); }
  .shares .late { background: none; }
  .shares .lost { background: repeating-linear-gradient(45deg, var(--tone) 0 2px, transparent 0 4px); }
}
