.rows { position: relative; height: 21rem }
canvas, svg { position: absolute; inset: 0; width: 100%; height: 100% }
.line { fill: none; stroke: #ffffff90; vector-effect: non-scaling-stroke; transition: d var(--glide) }

.landmark {
  position: absolute;
  left: calc(-1 * var(--gutter));
  width: 3rem;
  border-top: 1px solid #ffffff50;
  font-size: 0.68rem;
  line-height: 1.3;
  color: var(--night-text);
  text-shadow: 0 0 3px var(--night), 0 0 3px var(--night);
}
