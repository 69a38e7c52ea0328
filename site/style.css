@import "stet/look";

@palette { color: #8a2d5c; gray: warm }

:root {
  --font-heading: "Iowan Old Style", "Palatino Linotype", Georgia, "Liberation Serif", serif;
  --radius: 10px;
  --night: #191333;
  --paper: #fff8ec;
  --ink: #2b1b24;
  --gold: #ffd45c;
  --actor: #7a3fc4;
  --neighbor: #1f7a52;
  --hunch: #1f6fb2;
  --bear: #bd3a17;
}

body { min-height: 100dvh; background: linear-gradient(var(--night), #33215a) fixed; }

@media (prefers-reduced-motion: reduce) {
  *, ::before, ::after { transition: none !important; animation: none !important; }
}
