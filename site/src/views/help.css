.help { width: min(48rem, 94vw); max-width: none; background: var(--paper); color: var(--ink) }
h2 { margin: 0; outline: none }
p { margin: 0.6rem 0; line-height: 1.4 }

dl {
  display: grid;
  grid-template-columns: max-content 1fr;
  gap: 0.3rem 0.9rem;
  margin: 0.8rem 0;
  padding: 0.7rem;
  border-radius: 12px;
  background: var(--cream);
}

dt { display: flex; gap: 0.5rem; align-items: baseline; margin: 0; color: inherit; font-weight: 700 }
dd { margin: 0; line-height: 1.35 }
.primary { width: 100% }
