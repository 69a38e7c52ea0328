.confetti { transform-box: fill-box; transform-origin: center; animation: fall 3.5s linear infinite; }
.beacon { animation: flash 0.8s infinite alternate; }

@keyframes fall {
  from { translate: 0 -70px; opacity: 0; }
  20%, 80% { opacity: 1; }
  to { translate: 14px 70px; rotate: 500deg; opacity: 0; }
}

@keyframes flash { to { opacity: 0.04; } }
