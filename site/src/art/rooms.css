svg { display: block; width: 100%; height: 100%; }
.flame { transform-origin: 265px 250px; }
.beams { transform-origin: 62px 52px; }

@media (prefers-reduced-motion: no-preference) {
  .flame { animation: flicker 0.6s ease-in-out infinite alternate; }
  .star, .tile { animation: twinkle 1.5s ease-in-out infinite alternate; }
  .beams { animation: sweep 5s ease-in-out infinite alternate; }
}

@keyframes flicker { to { scale: 0.95 1.12; } }
@keyframes twinkle { to { opacity: 0.2; } }
@keyframes sweep { to { rotate: 14deg; } }
