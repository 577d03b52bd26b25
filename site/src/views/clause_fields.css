.fields { display: grid; grid-template-columns: repeat(auto-fit, minmax(8rem, 1fr)); align-items: end; gap: .75rem; }
.fields input, select { width: 100%; }
.senders, .saving, .waiver { display: grid; gap: .35rem; }
.team { display: flex; align-items: center; gap: .45rem; }
.campaign { padding-left: 1.8rem; }
