@import "stet/look";

@palette { color: #d8262c; gray: warm }

:root {
  --font-sans: ui-rounded, "Trebuchet MS", system-ui, sans-serif;
  --font-heading: var(--font-sans);
  --radius: 10px;
  --ink: #2b1a14;
  --faint-ink: #6d5647;
  --paper: #fffaf0;
  --cream: #f8ead0;
  --edge: #e2cda6;
  --red: #d8262c;
  --gold: #ffc531;
}

.game {
  display: grid;
  grid-template-columns: minmax(0, 1fr) 30rem;
  height: 100dvh;
  color: var(--ink);
  background: var(--cream);
}

.stage {
  position: relative;
  overflow: hidden;
  background: #a9e0f0;
}

/* The stripe along its edge is the red and white of the bunting. */
.panel {
  display: flex;
  flex-direction: column;
  gap: 0.5rem;
  padding: 0.6rem 0.7rem 0.6rem 1.1rem;
  overflow-y: auto;
  background: repeating-linear-gradient(var(--red) 0 22px, var(--paper) 0 44px) left / 7px 100% no-repeat;
}

.tools {
  position: absolute;
  top: 0.75rem;
  right: 0.75rem;
  display: flex;
  gap: 0.35rem;
}

.tools button {
  border: 0;
  border-radius: 50%;
  background: #fffaf0e6;
  color: var(--ink);
}

.paused {
  position: absolute;
  bottom: 0.6rem;
  left: 50%;
  translate: -50%;
  margin: 0;
  padding: 0.3rem 1rem;
  border-radius: 2rem;
  background: var(--ink);
  color: var(--paper);
  white-space: nowrap;
}

/* Toasts go over the sky, where they hide neither the tower nor the buttons. */
.toasts {
  --toasts-inset: 8.5rem auto auto 0.75rem;
  width: min(15rem, 42vw);
  font-size: 0.85rem;
}

/* Each toast has an OK button, and there's no room for a second way to close it. */
.toast [aria-label="Dismiss"] { display: none }

/* A tooltip mustn't swallow a hurried click on the next card. */
.floating-panel { pointer-events: none }

button.big { min-height: 3.2rem; border-radius: 14px; font-size: 1.15rem; font-weight: 800 }

@media (max-width: 52rem), (max-height: 34rem) {
  .game { grid-template-columns: minmax(0, 1fr) 23rem }
  .tools { top: 0.5rem; right: 0.5rem; flex-direction: column }
  .toasts { --toasts-inset: 5.2rem auto auto 0.5rem; font-size: 0.72rem }
  .paused { font-size: 0.8rem }
}

@media (max-width: 52rem) and (orientation: portrait) {
  .game { grid-template: minmax(42dvh, 1fr) minmax(0, auto) / minmax(0, 1fr) }

  .panel {
    gap: 0.4rem;
    padding: 0.9rem 0.6rem 0.6rem;
    background: repeating-linear-gradient(90deg, var(--red) 0 22px, var(--paper) 0 44px) top / 100% 6px no-repeat local;
  }
}
