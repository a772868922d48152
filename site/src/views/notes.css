p { margin: 0 }

.coach {
  display: flex;
  flex: none;
  gap: 0.6rem;
  align-items: center;
  height: 3.4rem;
  padding: 0 0.75rem;
  border-radius: 14px;
  background: var(--ink);
  color: var(--paper);
  font-size: 0.85rem;
  line-height: 1.2;
}

.coach p { flex: 1 }
.coach label { display: flex; gap: 0.35rem; align-items: center; color: inherit; font-size: 0.75rem }

/* These never wrap, or the buttons would move under a finger. */
.sum, .ledger {
  color: var(--faint-ink);
  font-size: 0.72rem;
  font-variant-numeric: tabular-nums;
  white-space: nowrap;
}

.ledger { display: grid; grid-template-columns: auto 1fr; gap: 0 0.5rem; align-items: center }
h3 { margin: 0; font-size: inherit }

.bar { display: flex; height: 8px; overflow: hidden; border-radius: 4px }

ul {
  display: flex;
  grid-column: span 2;
  justify-content: space-between;
  margin: 0;
  padding: 0;
  font-size: 0.68rem;
  list-style: none;
}

li { margin: 0 }
li::before { content: "● "; color: var(--shade) }
.bar i { background: var(--shade) }
:is(i, li):nth-child(1) { --shade: var(--ink) }
:is(i, li):nth-child(2) { --shade: var(--red) }
:is(i, li):nth-child(3) { --shade: #2a7fc4 }
:is(i, li):nth-child(4) { --shade: #c99a4e }
