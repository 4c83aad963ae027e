.curve { position: relative; height: 12rem; border-bottom: 1px solid var(--night-line) }
svg { position: relative; display: block; width: 100%; height: 100% }
.layer { fill: var(--tint) }
.prayer { stroke: #ffffff70; vector-effect: non-scaling-stroke }

.level {
  position: absolute;
  inset-inline: 0;
  border-bottom: 1px solid #ffffff12;
  font-size: 0.7rem;
  color: var(--night-text);
}

@media (prefers-reduced-motion: no-preference) {
  .layer { transition: d 0.9s ease-in-out }
}
