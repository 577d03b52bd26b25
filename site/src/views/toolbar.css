.toolbar { display: flex; align-items: center; gap: .25rem; margin-left: auto; }
.preset { display: grid; padding-block: .2rem; text-align: start; }

@media (min-width: 62rem) {
  .to-clauses { display: none; }
}
