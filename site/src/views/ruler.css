.ruler { position: relative; height: 1.9rem; font-size: 0.72rem; color: var(--night-text) }
span { position: absolute; top: 50%; translate: -50% -50%; font-variant-numeric: tabular-nums }
.prayer { color: white; font-weight: 600 }

@media (width < 44rem) {
  .minor { display: none }
  .crowded { height: 3.6rem }
  .crowded span { rotate: -70deg }
}
