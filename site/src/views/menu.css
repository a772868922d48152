.menu { display: grid; gap: 1.1rem; margin: auto 0; padding: 0.5rem 1rem }
p { margin: 0; line-height: 1.45 }

hgroup p {
  color: var(--red);
  font-size: 0.85rem;
  font-weight: 700;
  letter-spacing: 0.16em;
  text-transform: uppercase;
}

h1 { margin: 0; font-size: clamp(1.7rem, 6vmin, 2.9rem); font-weight: 900; line-height: 1.05 }

.poles { display: grid; gap: 0.5rem }

.pole {
  display: grid;
  grid-template-columns: 1fr auto;
  align-items: center;
  gap: 0 0.5rem;
  padding: 0.55rem 0.9rem;
  border: 2px solid transparent;
  border-radius: 14px;
  background: var(--paper);
  box-shadow: 0 1px 0 var(--edge);
  text-align: left;
}

.pole:hover { border-color: var(--edge) }
.pole[aria-pressed="true"] { border-color: var(--ink) }
.pole b { font-size: 1.05rem }
.pole small { grid-column: span 2; color: var(--faint-ink) }
.pole .best { color: #1d7547 }

.stars { color: var(--edge); font-size: 1.3em; line-height: 1.2 }
.earned { color: #eea300 }

@media (max-width: 52rem), (max-height: 34rem) {
  .menu { gap: 0.55rem; padding: 0 0.3rem }
  p { font-size: 0.85rem; line-height: 1.3 }
  .poles { gap: 0.3rem }
  .pole { padding: 0.15rem 0.7rem }
}
