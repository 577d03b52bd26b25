.campaign { --team-icon-size: 1.9rem; display: flex; align-items: center; gap: .6rem; }
.campaign > span { display: grid; line-height: 1.25; }
