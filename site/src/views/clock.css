#clock { display: flex; align-items: center; gap: 0.6rem; font-size: 0.85rem; white-space: nowrap; }
b { font: 700 1.1rem var(--font-heading); }

.candles { display: flex; align-items: end; gap: 4px; height: 1.3rem; }
.candles span { position: relative; width: 5px; height: 4px; border-radius: 1px; background: #ffffff40; transition: height 0.6s; }
.candles .lit { height: 12px; background: var(--paper); }

.lit::before {
  content: "";
  position: absolute;
  inset: -8px 0 auto;
  height: 7px;
  border-radius: 50% 50% 50% 50% / 70% 70% 30% 30%;
  background: var(--gold);
  box-shadow: 0 0 5px #ff9b3d;
}
