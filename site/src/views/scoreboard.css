.scoreboard {
  position: absolute;
  top: 0.75rem;
  left: 0.75rem;
  padding: 0.55rem 0.9rem;
  border-radius: 14px;
  background: #fffaf0e6;
  font-variant-numeric: tabular-nums;
  line-height: 1.25;
  pointer-events: none;
}

h2, p { margin: 0 }
h2, .tally { font-size: 0.8rem; color: var(--faint-ink) }
[role="timer"] { font-size: 2.1rem; font-weight: 800 }
.late { color: var(--red) }
.winnings { font-weight: 700 }

@media (max-width: 52rem), (max-height: 34rem) {
  .scoreboard { top: 0.5rem; left: 0.5rem; padding: 0.3rem 0.55rem; font-size: 0.75rem }
  h2 { display: none }
  [role="timer"] { font-size: 1.4rem }
  .tally { font-size: 0.7rem }
}
