.team-icon {
  --team: var(--muted-foreground);
  display: inline-grid;
  flex: none;
  place-items: center;
  width: var(--team-icon-size, 1.35rem);
  height: var(--team-icon-size, 1.35rem);
  border-radius: 28%;
  background: color-mix(in srgb, var(--team) 15%, transparent);
  color: var(--team);
}
.team-icon :global(svg) { width: 60%; height: 60%; }

.team-promotions { --team: light-dark(#c02679, #f58cc3); }
.team-lifecycle { --team: light-dark(#2260d4, #8ab4ff); }
.team-loyalty { --team: light-dark(#7a3fd1, #c2a1ff); }
.team-merchandising { --team: light-dark(#087890, #5fd0e6); }
.team-editorial { --team: light-dark(#80591f, #d9b783); }

.campaign-name { display: inline-flex; align-items: center; gap: .45rem; white-space: nowrap; vertical-align: middle; }
