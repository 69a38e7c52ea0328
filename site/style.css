@import "stet/look";

@palette { color: #8a2d5c; gray: warm }

:root {
  --font-heading: "Iowan Old Style", "Palatino Linotype", Georgia, "Liberation Serif", serif;
  --radius: 10px;
  --night: #191333;
  --paper: #fff8ec;
  --ink: #2b1b24;
  --faded: #6f5a55;
  --gold: #ffd45c;
  --actor: #7a3fc4;
  --neighbor: #1f7a52;
  --hunch: #1f6fb2;
  --bear: #bd3a17;
}

@media (width >= 1700px) and (height >= 900px) {
  html { font-size: 120%; }
}

body { min-height: 100dvh; background: #33215a linear-gradient(var(--night), #33215a) no-repeat; }

h2 { font: 700 1.5rem/1.2 var(--font-heading); letter-spacing: 0; }
h2:focus { outline: none; }
p, h1, h2, h3 { margin: 0; }

.aside { color: var(--faded); font-size: 0.8rem; line-height: 1.35; }
.narration { font: italic 1.15rem/1.35 var(--font-heading); }
.earshot { display: flex; align-items: center; gap: 0.35rem; font-weight: 600; }
.choices { display: grid; gap: 0.45rem; }
.portrait { flex: none; border-radius: 50%; background: #4a3572; }

.speech {
  padding: 0.6rem 0.85rem;
  border-radius: 0.2rem 1rem 1rem 1rem;
  background: #f3e4c8;
  font: 1.12rem/1.3 var(--font-heading);
}

@keyframes arrive { from { opacity: 0; translate: 0 0.4rem; } }

@media (prefers-reduced-motion: reduce) {
  *, ::before, ::after { transition: none !important; animation: none !important; }
}
