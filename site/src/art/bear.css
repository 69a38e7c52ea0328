.body { transform-origin: 65px 186px; }
.head { transform-origin: 65px 66px; }
.arm { transform-origin: 31px 78px; transition: rotate 0.4s; }
.eyes { transform-origin: 65px 37px; }

.dancing .arm { rotate: 115deg; }
.roaring .arm { rotate: 70deg; }
.eating .arm { rotate: -95deg; }

@media (prefers-reduced-motion: no-preference) {
  .standing { animation: breathe 2.4s ease-in-out infinite alternate; }
  .dancing { animation: sway 0.7s ease-in-out infinite alternate; }
  .scratching { animation: scratch 0.35s ease-in-out infinite alternate; }
  .eating .head { animation: chomp 0.22s infinite alternate; }
  .roaring .head { animation: bellow 0.08s 20 alternate; }
  .eyes { animation: blink 5s infinite; }
}

@keyframes breathe { to { scale: 1.015 1.02; } }
@keyframes sway { from { rotate: -6deg; } to { rotate: 6deg; } }
@keyframes scratch { to { scale: 1.04 0.92; rotate: -3deg; } }
@keyframes chomp { to { translate: 0 4px; } }
@keyframes bellow { to { scale: 1.1; rotate: 3deg; } }
@keyframes blink { 0%, 95%, 100% { scale: 1 1; } 97% { scale: 1 0.15; } }
