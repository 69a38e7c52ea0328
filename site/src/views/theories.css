.actor { --theory: var(--actor); }
.neighbor { --theory: var(--neighbor); }
.hunch { --theory: var(--hunch); }
.bear { --theory: var(--bear); }

.disc {
  display: grid;
  flex: none;
  place-items: center;
  aspect-ratio: 1;
  border-radius: 50%;
  background: var(--theory);
  color: #fff;
  transition: width 0.9s cubic-bezier(0.3, 1.5, 0.5, 1);
}

.disc :global(svg) { width: 64%; height: auto; min-width: 0; }

.bubble {
  position: relative;
  display: grid;
  justify-items: center;
  width: 7.7em;
  padding: 0.35em 0 0.45em;
  border-radius: 2.2em 2.6em 2.1em 2.5em;
  background: #fffdf7;
  box-shadow: 0 0.15em 0.4em #0004;
  line-height: 1.1;
  transition: background 0.6s;
}

.bubble.bear { background: #ffe0d6; }
.bubble strong { color: var(--theory); animation: pop 0.5s; }

/* These two dots trail down to the thinker's head. */
.bubble::before, .bubble::after {
  content: "";
  position: absolute;
  aspect-ratio: 1;
  border-radius: 50%;
  background: inherit;
}

.bubble::before { left: 1.2em; bottom: -0.7em; width: 0.8em; }
.bubble::after { left: 1.8em; bottom: -1.25em; width: 0.45em; }

.discs { display: flex; align-items: center; gap: 0.05em; height: 3.1em; }

@keyframes pop { from { scale: 0.4; opacity: 0; } }

.bars { display: grid; gap: 1px; margin: 0; font-size: 0.82rem; }
.bars div { display: grid; grid-template-columns: 6rem 1fr; color: var(--theory); }
.bars :is(dt, dd) { display: flex; align-items: center; gap: 0.35rem; margin: 0; color: inherit; font-size: inherit; font-weight: 700; }
.bar { flex: none; min-width: 2px; height: 0.6rem; border-radius: 0.3rem; background: var(--theory); }

.gains { display: inline-flex; flex-wrap: wrap; gap: 0.25rem; }

.gain {
  padding: 0 0.45rem;
  border-radius: 1rem;
  background: var(--theory);
  color: #fff;
  font-size: 0.75rem;
  font-weight: 700;
  white-space: nowrap;
}
