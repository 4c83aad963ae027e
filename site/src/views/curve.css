.curve { position: relative; height: 10rem; border-bottom: 1px solid var(--night-line) }
svg { position: relative; display: block; width: 100%; height: 100% }
.layer, .lit { fill: var(--tint); transition: d var(--glide) }
.unlit { fill: color-mix(in srgb, var(--tint) 26%, var(--night)) }
.prayer { stroke: #ffffff70; vector-effect: non-scaling-stroke }
.hatch { position: absolute; inset-block: 0; background: repeating-linear-gradient(135deg, #ffffff59 0 1px, transparent 1px 4px) }

.level {
  position: absolute;
  inset-inline: calc(-1 * var(--gutter)) 0;
  border-bottom: 1px solid #ffffff12;
  font-size: 0.7rem;
  color: var(--night-text);
}
