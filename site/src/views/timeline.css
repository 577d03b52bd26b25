/* The chart is drawn with backgrounds, which a printout would leave out. */
.timeline { --mark-size: 11px; print-color-adjust: exact; container-type: inline-size; border: 1px solid var(--border); border-radius: var(--radius); background: var(--card); }

.controls { display: flex; flex-wrap: wrap; align-items: center; gap: .25rem; padding: .5rem .75rem .25rem; }
.play { width: 6rem; }
.clock { margin-inline: .5rem auto; font-variant-numeric: tabular-nums; }
.legend { display: flex; gap: 1rem; margin: 0; padding: 0; color: var(--muted-foreground); font-size: .8rem; }
.legend li { display: flex; align-items: center; gap: .4rem; margin: 0; }

.chart { --names: 9rem; position: relative; padding: 0 1rem .6rem 0; isolation: isolate; }
.lane { --team-icon-size: 1.1rem; display: grid; grid-template-columns: var(--names) 1fr; height: 1.35rem; font-size: .8rem; }
.name { display: flex; align-items: center; padding-left: .75rem; white-space: nowrap; }

/* A track has a line at each midnight, and its weekends are shaded. */
.track {
  --day: calc(100% / 31);
  position: relative;
  background:
    linear-gradient(90deg, color-mix(in srgb, var(--border) 60%, transparent) 1px, transparent 0) 0 0 / var(--day) 100%,
    repeating-linear-gradient(90deg, transparent 0 calc(5 * var(--day)), var(--well) 0 calc(7 * var(--day)));
}

.ruler { height: 2.5rem; }
.ruler .name { font-weight: 600; }
.ruler .track { display: flex; border-bottom: 1px solid var(--border); }
.day { display: grid; flex: 1 1 0; align-content: start; font-size: .72rem; line-height: 1.3; text-align: center; }
.day small { color: var(--muted-foreground); font-size: .65rem; }

/* The slider overhangs by half a thumb at each end, which centers the thumb on its hour. */
input { position: absolute; z-index: 2; inset: 0 -7px; width: calc(100% + 14px); max-width: none; height: calc(100% + 8px); margin: 0; padding: 0; appearance: none; background: none; cursor: ew-resize; }
input::-webkit-slider-runnable-track { height: 14px; background: none; }
input::-moz-range-track { background: none; }
input::-webkit-slider-thumb { width: 14px; height: 14px; margin: 0; appearance: none; border: 0; border-radius: 50%; background: var(--primary-text); translate: 0 1rem; }
input::-moz-range-thumb { width: 14px; height: 14px; border: 0; border-radius: 50%; background: var(--primary-text); translate: 0 1rem; }

.deeds { height: 1.9rem; }
.deeds .name { color: var(--muted-foreground); }
.deeds .track { border-bottom: 1px solid var(--border); }
.deed { position: absolute; z-index: 1; top: 55%; display: grid; border-radius: 50%; background: var(--card); font-size: .85rem; translate: -50% -50%; }

/* A bar's padding makes room for its mark, so an email that never waited can still be clicked. */
.trip {
  position: absolute;
  z-index: 1;
  top: calc(50% - var(--mark-size) / 2);
  box-sizing: content-box;
  min-width: 0;
  height: var(--mark-size);
  min-height: 0;
  margin-left: calc(var(--mark-size) / -2);
  padding: 0 calc(var(--mark-size) / 2);
  border: 0;
  border-radius: var(--mark-size);
  background: color-mix(in srgb, var(--tone) 32%, transparent);
}
.trip.upper { translate: 0 -50%; }
.trip.lower { translate: 0 50%; }
.trip:hover { outline: 3px solid color-mix(in srgb, var(--tone) 32%, transparent); }
.trip .mark { position: absolute; top: 0; right: 0; }

/* The outcomes differ in shape as well as in color: a disc, a ring and a cross. */
.mark { width: var(--mark-size); height: var(--mark-size); border-radius: 50%; background: var(--tone); }
.late .mark { border: 3px solid var(--tone); background: var(--card); }
.lost .mark { border-radius: 0; clip-path: polygon(20% 0, 50% 30%, 80% 0, 100% 20%, 70% 50%, 100% 80%, 80% 100%, 50% 70%, 20% 100%, 0 80%, 30% 50%, 0 20%); }

.overlay { position: absolute; inset: 2.5rem 1rem .6rem var(--names); pointer-events: none; }
.future { position: absolute; inset: 0; margin-left: -1px; border-left: 2px solid var(--primary-text); background: color-mix(in srgb, var(--card) 45%, transparent); }

/* Where there's no room for a column of names, each goes above its track, and only Mondays are dated. */
@container (max-width: 42rem) {
  .chart { --names: 1rem; --mark-size: 9px; padding-left: var(--names); }
  .lane { grid-template: 1.15rem 1rem / minmax(0, 1fr); height: auto; font-size: .72rem; }
  .ruler { grid-template-rows: 2.5rem; }
  .name { z-index: 1; padding: 0; }
  .ruler .name { display: none; }
  .day { min-width: 0; }
  .day:not(:nth-child(7n + 1)) { visibility: hidden; }
  .controls { gap: .35rem 0; }
  .play { width: 5.3rem; }
  .clock { margin-left: .25rem; font-size: .85rem; }
}

/* High contrast would paint them out too. A wait stops short of its mark there, so as not to blur its shape. */
@media (forced-colors: active) {
  .trip, .mark, input { --card: Canvas; --primary-text: CanvasText; --ring: Highlight; forced-color-adjust: none; }
  .trip { background: linear-gradient(color-mix(in srgb, var(--tone) 55%, transparent) 0 0) left / calc(100% - var(--mark-size)) 5px no-repeat; }
}

@media (prefers-reduced-motion: no-preference) {
  .trip { transition: width .3s; }
}
