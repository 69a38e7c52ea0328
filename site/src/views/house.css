/* Everything here is measured in --u, the unit in which a room is 420 by 290. */
.house { position: relative; container-type: inline-size; user-select: none; }

.floors {
  --u: calc(100cqw / 840);
  --roof: 30;
  position: relative;
  height: calc((580 + var(--roof)) * var(--u));
  font-size: calc(13 * var(--u));
}

.library { --column: 0; --row: 0; }
.balcony { --column: 1; --row: 0; }
.dining_room { --column: 0; --row: 1; }
.ballroom { --column: 1; --row: 1; }

.room, .guest, .player {
  position: absolute;
  left: calc((var(--column) * 420 + var(--x, 0)) * var(--u));
  top: calc((var(--row) * 290 + var(--roof) + var(--y, 0)) * var(--u));
}

.roof {
  position: absolute;
  left: calc(-10 * var(--u));
  width: calc(440 * var(--u));
  height: calc((var(--roof) + 1) * var(--u));
  background: repeating-linear-gradient(#7a3b52 0 0.6em, #5e2b42 0.6em 0.75em);
  clip-path: polygon(8% 0, 92% 0, 100% 100%, 0 100%);
}

.room { width: calc(420 * var(--u)); height: calc(290 * var(--u)); }

/* The walls. */
.room::after {
  content: "";
  position: absolute;
  inset: 0;
  border: calc(3 * var(--u)) solid #24152e;
  pointer-events: none;
}

.room.balcony::after { border-top: 0; border-right: 0; }

.room-name {
  position: absolute;
  top: 0.6em;
  left: 0.6em;
  display: flex;
  align-items: center;
  gap: 0.6em;
  padding: 0.15em 0.15em 0.15em 0.8em;
  border-radius: 2em;
  background: #0f0a20d9;
  color: #fff6e6;
  font-family: var(--font-heading);
  font-style: italic;
}

.antic {
  gap: 0.3em;
  height: 1.9em;
  min-height: 0;
  padding: 0 0.75em;
  border: 0;
  border-radius: 2em;
  background: var(--paper);
  color: var(--ink);
  font: 700 1em var(--font-sans);
}

.antic:is(:hover, [aria-pressed="true"]) { background: var(--gold); }
.antic:focus-visible { outline: 2px solid var(--gold); }

.player {
  --x: 2;
  --y: 98;
  width: calc(121 * var(--u));
  overflow: visible;
  pointer-events: none;
  transition: left 0.5s ease-in-out, top 0.5s ease-in-out;
}

.place-0 { --x: 314; }
.place-1 { --x: 212; }
.place-2 { --x: 110; }

.guest {
  --y: 44;
  display: grid;
  justify-items: center;
  gap: 0;
  width: calc(102 * var(--u));
  padding: 0;
  background: none;
  font-size: inherit;
  cursor: pointer;
  transition: left 1.1s ease-in-out, top 1.1s ease-in-out;
}

.guest > svg {
  width: calc(100 * var(--u));
  height: calc(150 * var(--u));
  margin-top: calc(8 * var(--u));
  overflow: visible;
  transform-origin: bottom;
  transition: scale 0.15s, filter 0.15s;
}

.guest:is(:hover, :focus-visible, [aria-pressed="true"]) > svg {
  scale: 1.05;
  filter: drop-shadow(0 0 0.12em #fff) drop-shadow(0 0 0.5em var(--gold));
}

.guest:focus-visible { outline: 2px solid var(--gold); }

.psst {
  position: absolute;
  top: 10.6em;
  left: -0.6em;
  padding: 0 0.45em;
  border-radius: 0.7em 0.2em 0.7em 0.7em;
  background: #fff;
  color: var(--ink);
  font: italic 700 1em/1.4 var(--font-heading);
  rotate: -8deg;
  animation: arrive 0.4s 1s backwards;
}

.name {
  display: flex;
  align-items: center;
  gap: 0.3em;
  margin-top: -0.2em;
  padding: 0 0.7em;
  border-radius: 1em;
  background: #1a1230dd;
  color: #fff6e6;
  font-weight: 600;
  line-height: 1.45;
}

.name.judge { background: var(--gold); color: var(--ink); }

@media (prefers-reduced-motion: no-preference) {
  .frightened > svg { animation: tremble 0.12s infinite alternate; }
}

@keyframes tremble { to { translate: 0.12em 0; } }

/* A phone stacks the rooms, and closes in on the bear's while it's busy. */
@media (width < 600px) {
  .house { overflow: clip; border-radius: 0.75rem; }
  .house.close-up { aspect-ratio: 420 / 290; min-height: 0; }
  .floors { --u: calc(100cqw / 420); --roof: 0; height: calc(1160 * var(--u)); }
  .close-up .floors { position: absolute; width: 100%; top: calc(var(--row) * -290 * var(--u)); }
  .roof { display: none; }
  .balcony { --column: 0; --row: 1; }
  .dining_room { --row: 2; }
  .ballroom { --column: 0; --row: 3; }
  .antic { height: 2.4em; }
}
