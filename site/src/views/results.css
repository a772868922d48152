.results { display: grid; gap: 0.8rem; margin: auto 0; padding: 0.5rem 1rem; outline: none }
header { font-size: 2rem; text-align: center }
h1 { margin: 0; font-size: 1.8rem; font-weight: 900; line-height: 1.1 }
.story { margin: 0.5rem 0 0; color: var(--faint-ink); font-size: 0.9rem }

ul { margin: 0; padding: 0.3rem 0.9rem; border-radius: 14px; background: var(--paper); list-style: none }
ul:empty { display: none }
li { display: flex; gap: 0.5rem; align-items: baseline; margin: 0; padding: 0.35rem 0 }
li + li { border-top: 1px dashed var(--edge) }
li small { flex: 1; color: var(--faint-ink) }

.total { display: flex; gap: 0.7rem; align-items: center; justify-content: center; margin: 0 }
.total b { font-size: 1.6rem }

.choices { display: flex; flex-wrap: wrap; gap: 0.5rem }
.choices button { flex: 1; min-height: 2.6rem; background: var(--paper) }
