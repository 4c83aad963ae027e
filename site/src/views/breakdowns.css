h3 {
  margin: 0 0 0.15rem;
  font: 600 0.68rem/1.4 var(--font-sans);
  letter-spacing: 0.08em;
  text-transform: uppercase;
  color: var(--night-text);
}

.bar { display: grid; border-radius: 5px; font-size: 0.85rem }
.bar:hover { background: #ffffff10 }
.bar[aria-pressed="true"] { background: #ffffff24; font-weight: 600 }
.any { --tint: #8fa0d8 }
.choosing [aria-pressed="false"] .track { opacity: 0.3 }
.track::before { content: ""; display: block; border-radius: 2px; background: var(--tint) }
.label { white-space: nowrap }
.rate { font-variant-numeric: tabular-nums }

.flat, .upright { display: grid; margin-inline: -0.35rem }
.flat .bar { grid-template-columns: minmax(6rem, max-content) 1fr 2.7rem; align-items: center; gap: 0.4rem; min-height: 1.5rem; padding: 0 0.35rem }
.flat .track::before { width: var(--size); height: 0.55rem }
.flat .rate { text-align: end }

.upright { grid-auto-flow: column; grid-auto-columns: minmax(0, 1fr) }
.upright .bar { justify-items: center; justify-content: center; gap: 1px; padding: 0.1rem 0; font-size: 0.72rem }
.upright .rate { order: -1; font-size: 0.68rem; color: var(--night-text) }
.upright .track { display: flex; align-items: end; height: 2.1rem }
.upright .track::before { width: 1.3rem; height: var(--size) }
.upright .label { order: 1 }

.hint { margin: 0; font-size: 0.8rem; color: var(--night-text) }
