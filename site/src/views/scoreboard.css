.scoreboard { display: flex; flex-wrap: wrap; gap: 0.5rem; color: var(--paper); }

.aim {
  display: grid;
  flex: 1 1 5rem;
  place-content: center;
  justify-items: center;
  gap: 0.1rem;
  min-height: 6.25rem;
  padding: 0.4rem 0.5rem;
  border-radius: 0.9rem;
  background: #0f0a2099;
  text-align: center;
}

.aim.prize { display: flex; flex: 2.2 0 auto; align-items: center; gap: 0.9rem; }
h3 { font-size: 1rem; }
small { color: #cfc3e6; font-size: 0.78rem; line-height: 1.2; }

.paddles { display: flex; gap: 0.8rem; }
.judge { position: relative; display: grid; justify-items: center; gap: 0.2rem; padding: 0.4rem 1.5rem 0 0; }
.judge .portrait { width: 3.1rem; height: 3.1rem; }

.paddle {
  position: absolute;
  top: 0;
  right: 0;
  width: 1.9rem;
  border-radius: 0.4rem;
  background: var(--paper);
  color: var(--ink);
  font: 700 1.3rem/2rem var(--font-heading);
  rotate: 7deg;
  animation: raise 0.5s;
}

.change { position: absolute; top: 2.2rem; right: 0; color: #8fe8b4; font-size: 0.8rem; font-weight: 700; }
.change.down { color: #ffa48c; }

#total { display: grid; }
#total strong { font: 700 2.4rem/1 var(--font-heading); }
#total.ahead strong { color: var(--gold); }

.pips { display: flex; gap: 0.15rem; color: #ffffff40; font-size: 1.3rem; }
.pips span { display: flex; transition: color 0.5s; }
.pips .filled { color: #ff9db8; }
[data-aim="Supper"] .filled { color: #ffb38a; }
[data-aim="Welcome"] .filled :global(svg) { fill: currentcolor; }

@keyframes raise { from { translate: 0 1rem; rotate: 40deg; opacity: 0; } }

@media (width < 600px) {
  .scoreboard { gap: 0.3rem; }
  .aim { min-height: 0; padding: 0.3rem; }
  .aim.prize { flex-basis: 100%; }
  .judge { padding-top: 0.2rem; }
  .judge .portrait { width: 2.3rem; height: 2.3rem; }
  h3 { font-size: 0.8rem; }
  .pips { font-size: 1rem; }
  .aim:not(.prize) small { display: none; }
}
