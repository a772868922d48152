p { margin: 0 }

.coach {
  display: flex;
  flex: none;
  gap: 0.6rem;
  align-items: center;
  height: 3.4rem;
  padding: 0 0.75rem;
  border-radius: 14px;
  background: var(--ink);
  color: var(--paper);
  font-size: 0.85rem;
  line-height: 1.2;
}

.coach p { flex: 1 }
.coach label { display: flex; gap: 0.35rem; align-items: center; color: inherit; font-size: 0.75rem }

.sum { color: var(--faint-ink); font-size: 0.74rem; font-variant-numeric: tabular-nums }

.bar { display: flex; height: 8px; overflow: hidden; border-radius: 4px }

ul {
  display: flex;
  flex-wrap: wrap;
  justify-content: space-between;
  margin: 0.2rem 0 0;
  padding: 0;
  color: var(--faint-ink);
  font-size: 0.7rem;
  font-variant-numeric: tabular-nums;
  list-style: none;
}

li { margin: 0 }
li::before { content: "● "; color: var(--shade) }
.bar i { background: var(--shade) }
:is(i, li):nth-child(1) { --shade: var(--ink) }
:is(i, li):nth-child(2) { --shade: var(--red) }
:is(i, li):nth-child(3) { --shade: #2a7fc4 }
:is(i, li):nth-child(4) { --shade: #c99a4e }
