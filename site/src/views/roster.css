.roster {
  display: grid;
  flex: 1;
  gap: 0.35rem;
}

.friend {
  display: grid;
  grid-template-columns: 3.3rem minmax(0, 1fr);
  gap: 0.15rem 0.55rem;
  align-content: space-evenly;
  padding: 0.2rem 0.45rem 0.3rem;
  border: 2px solid transparent;
  border-radius: 14px;
  background: var(--paper);
  box-shadow: 0 1px 0 var(--edge);
}

.selected { border-color: var(--ink) }

.portrait {
  position: relative;
  grid-row: span 3;
  align-self: center;
  width: 3.3rem;
  height: 3.3rem;
  padding: 0;
  border-radius: 50%;
}

.bambang { background: #e8453c }
.butet { background: #f59a23 }
.agus { background: #36b26a }
.wayan { background: #3b9be8 }
.dewi { background: #b07ae6 }
.ujang { background: #ffd93b }

.portrait canvas { width: 100%; height: 100%; border-radius: 50% }

.portrait b {
  position: absolute;
  right: -0.2rem;
  bottom: -0.2rem;
  width: 1.2rem;
  border-radius: 50%;
  background: var(--ink);
  color: var(--paper);
  font-size: 0.75rem;
  line-height: 1.2rem;
  text-align: center;
}

header { display: flex; gap: 0.3rem; align-items: baseline; white-space: nowrap }
h3 { margin: 0; font-size: 0.95rem; line-height: 1.3 }

small {
  flex: 1;
  overflow: hidden;
  color: var(--faint-ink);
  font-size: 0.72rem;
  text-overflow: ellipsis;
}

.force {
  padding: 0 0.3rem;
  border-radius: 5px;
  font-size: 0.7rem;
  font-variant-numeric: tabular-nums;
}

.safe { background: #dff0d6 }
.tight { background: var(--gold) }
.critical { background: var(--red); color: white }

.meters { display: grid; grid-template-columns: repeat(4, 1fr); gap: 0.5rem }

.meter {
  display: flex;
  gap: 0.25rem;
  align-items: center;
  color: var(--faint-ink);
  font-size: 0.68rem;
  line-height: 1.2;
}

.meter > i { flex: 1; height: 6px; overflow: hidden; border-radius: 3px; background: #eadcc0 }
.meter i i { display: block; height: 100%; background: #2f9a62 }
.grease i i { background: var(--ink) }

.orders { display: grid; grid-template-columns: repeat(8, auto); gap: 3px }

.orders button {
  height: auto;
  min-height: clamp(1.6rem, 4vh, 2.2rem);
  padding: 0;
  border: 1px solid var(--edge);
  border-radius: 7px;
  background: var(--cream);
  color: var(--ink);
  font-size: 0.76rem;
  font-weight: 700;
}

.orders button:hover:enabled { border-color: var(--ink) }
.orders button:disabled { border-color: transparent; background: none; box-shadow: none; opacity: 0.3 }
.orders button[aria-pressed="true"] { border-color: var(--ink); background: var(--ink); color: var(--paper) }

.orders button.reckless {
  border-color: var(--red);
  background: repeating-linear-gradient(135deg, #ffd4cf 0 5px, var(--paper) 0 10px);
  color: #a3161b;
}

.orders button.advised { border-color: var(--ink); background: var(--gold) }

@media (prefers-reduced-motion: no-preference) {
  .advised { animation: beckon 0.7s infinite alternate }
}

@keyframes beckon {
  to { box-shadow: 0 0 0 4px #ffc53188 }
}

/* A small screen has a row of faces, and only the selected friend's card. */
@media (max-width: 52rem), (max-height: 34rem) {
  .roster { flex: none; grid-template-columns: repeat(6, minmax(0, 1fr)); gap: 0.3rem 0 }
  .friend { display: contents }
  .friend > :not(.portrait) { grid-column: 1 / -1 }
  .friend:not(.selected) > :not(.portrait) { display: none }

  .portrait { grid-row: 1; justify-self: center; width: 2.9rem; height: 2.9rem; margin: 3px 0 }
  .selected .portrait { box-shadow: 0 0 0 2px var(--cream), 0 0 0 5px var(--ink) }
  .friend:not(.selected):has(.critical) .portrait { box-shadow: 0 0 0 5px #a3161b }
  .friend:not(.selected):has(.advised) .portrait { box-shadow: 0 0 0 4px var(--gold), 0 0 0 6px var(--ink) }
  .orders { grid-template-columns: repeat(4, minmax(0, 1fr)) }
  .orders button { min-height: 2.8rem; background: var(--paper); font-size: 0.9rem }
  .meter > i { background: var(--edge) }
}
